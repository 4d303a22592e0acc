// Trains small networks on the CPU with half-precision gradients, under dynamic loss scaling.

pub module

import ./src/batch
import ./src/layer
import ./src/network
import ./src/optimizer
import ./src/run_log
import ./src/scale
import ./src/scaler
import ./src/stage
import ./src/trainer

pub type Network = network.Network
pub type Shape = layer.Shape
pub type Layer = layer.Layer
pub type Window = layer.Window
pub type Activation = layer.Activation
pub type BadNetwork = network.BadNetwork
pub type BadLayer = stage.BadLayer
pub type BadWeights = network.BadWeights

pub type Batch = batch.Batch
pub type Targets = batch.Targets
pub type BadBatch = batch.BadBatch
pub type BadInputs = batch.BadInputs

pub type Exponent = scale.Exponent
pub type Scale = scale.Scale
pub type Scaling = scaler.Scaling
pub type BadScaling = scaler.BadScaling

pub type Optimizer = optimizer.Optimizer
pub type BadOptimizer = optimizer.BadOptimizer
pub type Moments = optimizer.Moments

pub type RunLog = run_log.RunLog
pub type Event = run_log.Event

pub type Trainer = trainer.Trainer
pub type PendingStep = trainer.PendingStep
pub type StepReport = trainer.StepReport
pub type Scaler = scaler.Scaler
