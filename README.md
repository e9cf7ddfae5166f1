# Pipe that survives reconnects

A TCP relay that keeps a two-way byte stream alive while either end drops and returns.
