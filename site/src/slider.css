input[type="range"] { width: 100% }
