.correction { display: contents }
