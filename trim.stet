// Finds the fewest corrective actions that bring an aircraft back within its limits, and sends them
// to the ramp.

pub module

import ./envelope
import ./plans
import ./sheet
import ./steps
import ./units

pub type Kg = units.Kg
pub type Weight = units.Weight
pub type Arm = units.Arm
pub type KgMm = units.KgMm

pub type Corner = envelope.Corner
pub type Side = envelope.Side
pub type Envelope = envelope.Envelope
pub type BadEnvelope = envelope.BadEnvelope

pub type Hold = sheet.Hold
pub type Aircraft = sheet.Aircraft
pub type Position = sheet.Position
pub type Item = sheet.Item
pub type Sheet = sheet.Sheet
pub type Miss = sheet.Miss
pub type BadLoad = sheet.BadLoad

pub type Correction = sheet.Correction
pub type Load = steps.Load
pub type Step = steps.Step
pub type Plan = plans.Plan
pub type Finding = plans.Finding
