# Meter Calibration Bench

A simulated bench for testing the accuracy of electricity meters, driven by text commands over TCP.
