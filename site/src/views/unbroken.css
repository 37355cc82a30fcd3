/* It goes to the next line whole, and only breaks if it's wider than a line by itself. */
.measure { display: inline-block; max-width: 100% }
