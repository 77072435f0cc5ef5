setup,mass,rotating_mass,air_density
open wheels,262,7,1.19
fairings,266,7,1.19
long tail,268,7,1.18
