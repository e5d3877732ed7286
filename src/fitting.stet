// The fittings that a container can have. src/climate.stet says what they do.

pub type Fitting = gas_filter | heat_lamp | fly_trap | ice_bed
