.example { display: grid; text-align: start }
