// Selects a small connected set of relays that touches every other node of a radio mesh.

pub module

// A panic would stop the user's program, so every index, sum, count and `never` has to be proved.
must not panic

import ./src/mesh as meshes
import ./src/rotation
import ./src/selection

pub type Mesh = meshes.Mesh
pub type Node = meshes.Node
pub type Level = meshes.Level
pub type Measure = meshes.Measure
pub type Change = meshes.Change
pub type Problem = meshes.Problem

pub type Backbone = selection.Backbone
pub type Repair = selection.Repair

pub type Rotation = rotation.Rotation
pub type Wear = rotation.Wear
