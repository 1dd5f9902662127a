.pasted { min-height: 9rem; max-height: 45vh; }
