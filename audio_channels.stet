// Converts between interleaved and separate audio channels, changing sample width and speaker order
// to suit whatever a device accepts.

pub module
