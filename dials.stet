// Draws smooth watch faces from distance formulas. README.md has an example.

pub module

import ./src/always_on
import ./src/design
import ./src/dial
import ./src/frames
import ./src/plain
import ./src/protection
import ./src/simplify

// Describing a face.
pub type Face = design.Face
pub type Shape = design.Shape
pub type Form = design.Form
pub type Hand = design.Hand
pub type Unit = design.Unit
pub type Ring = design.Ring
pub type Arc = design.Arc
pub type Ticks = design.Ticks
pub type Point = design.Point
pub type Color = design.Color
pub type Outline = design.Outline
pub type Glow = design.Glow

// The ranges of numbers. To check one that comes from outside, write `Length.of(x)` or the like.
pub type Side = design.Side
pub type Length = design.Length
pub type Offset = design.Offset
pub type Angle = design.Angle
pub type Sweep = design.Sweep
pub type Fraction = design.Fraction
pub type Importance = design.Importance
pub type Hour = design.Hour
pub type Sixtieth = design.Sixtieth
pub type Millisecond = design.Millisecond

// Drawing it.
pub type Dial = dial.Dial
pub type Time = design.Time
pub type Frame = frames.Frame

// Draws a face the slow and obvious way, for checking another renderer against.
pub fn plain_frame(face: Face, time: Time) -> Frame { plain.frame(face, time) }

// Its always-on version.
pub type AlwaysOn = always_on.AlwaysOn
pub type Brightness = simplify.Brightness
pub type Drift = protection.Drift
pub type Simplification = simplify.Simplification
pub type Change = simplify.Change
pub type ImpossibleBudget = always_on.ImpossibleBudget
pub type Wear = always_on.Wear
