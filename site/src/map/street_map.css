/* The map is as large as fits the window, whatever the street's shape. */
.frame {
  width: min(100%, max(100dvh - 11rem, 22rem) * var(--shape));
  margin-inline: auto;
  overflow: hidden;
  border-radius: 20px;
  box-shadow: 0 0 0 5px #fffdf6, 0 12px 32px rgb(140 90 20 / 0.28);
}

svg { display: block; width: 100%; user-select: none }

.branch { stroke: #66727f; stroke-width: 5 }
