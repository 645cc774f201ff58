.example { display: grid; padding-block: 0.3rem; text-align: start }
