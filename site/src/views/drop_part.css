.part:global(.dropping) { border-radius: 6px; outline-offset: 3px }
