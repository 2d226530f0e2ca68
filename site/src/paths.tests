// Ways across the ice that many tests take. Each is a list of places to lead her to.

// These start from her entrance in Act I, and go clockwise round the oak.
pub const into_summer: List<(F64, F64)> = [(380, 170), (580, 170)]
pub const circle: List<(F64, F64)> = [(380, 170), (580, 170), (580, 350), (380, 350)]
pub const to_the_sun_hat: List<(F64, F64)> = [(380, 160), (810, 110)]

// In Encore 1 she starts in Winter. The oak at (250, 250) swaps that with the Fair, and the willow
// at (480, 270) leads from Winter to Summer to Autumn.
pub const past_oak: List<(F64, F64)> = [(330, 180), (200, 180)]
pub const past_willow: List<(F64, F64)> = [(390, 180), (570, 180)]
pub const round_willow: List<(F64, F64)> = [(390, 180), (570, 180), (570, 350), (390, 350)]

// In Encore 37 she starts in Autumn, and this goes behind the willow.
pub const into_volcano: List<(F64, F64)> = [(400, 180), (580, 180)]
