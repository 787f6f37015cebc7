ul { margin: 0 }
