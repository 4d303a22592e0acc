// Trains small networks on the CPU with half-precision gradients, under dynamic loss scaling.

pub module

import ./src/optimizer
import ./src/scale
import ./src/scaler

pub type Exponent = scale.Exponent

pub type Scale = scale.Scale
pub type Scaling = scaler.Scaling
pub type BadScaling = scaler.BadScaling

pub type Optimizer = optimizer.Optimizer
pub type BadOptimizer = optimizer.BadOptimizer
pub type Moments = optimizer.Moments
