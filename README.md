# Satellite Contact Router
A TCP server that plans routes for batches of data through future satellite passes.
