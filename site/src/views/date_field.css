input[type="date"] { width: 9.5rem }
