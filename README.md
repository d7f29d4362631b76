# prober
Drives a sample-by-sample filter or controller with test signals, measures its gain, delay and
distortion, and checks them against the limits that you give for each frequency band.
