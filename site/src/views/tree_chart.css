svg { width: 100% }
