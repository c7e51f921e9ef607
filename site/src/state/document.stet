// The plan that's open.
import ../grove/samples

pub var plan = samples.example()
