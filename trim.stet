// Finds the fewest corrective actions that bring an aircraft back within its limits, and sends them
// to the ramp.

pub module

import ./envelope
import ./units

pub type KgMm = units.KgMm

pub type Side = envelope.Side

pub type Kg = units.Kg
pub type Weight = units.Weight
pub type Arm = units.Arm

pub type Corner = envelope.Corner
pub type Envelope = envelope.Envelope
pub type BadEnvelope = envelope.BadEnvelope
