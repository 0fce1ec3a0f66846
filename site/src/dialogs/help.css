p, h3, ol { margin: 0; max-width: none }
ol { padding: 0.7rem 1rem 0.7rem 2.1rem; border-radius: 12px; background: #e3f1fa }
