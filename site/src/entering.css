select { max-width: 15rem }
