// Measures the gain, delay and distortion of a sample-by-sample filter, and checks them against
// limits for each frequency band.

pub module
