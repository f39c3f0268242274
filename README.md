# Simulation Convergence Monitor

An HTTP service that collects values from long molecular simulations, and decides whether their averages have settled.
