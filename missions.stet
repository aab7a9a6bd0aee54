// A continuation machine that switches a survey drone between missions, by running exactly the exit
// and entry routines that lie between their nested scopes.
//
// Describe the missions in a Script, give it to a Machine, and pass its commands to a Drone.

pub module

import ./commands
import ./drone
import ./events
import ./machine
import ./script

pub type Action = commands.Action
pub type Band = commands.Band
pub type Command = commands.Command
pub type Point = commands.Point
pub type Setting = commands.Setting
pub type Settings = commands.Settings

pub type MissionId = script.MissionId
pub type Refusal = script.Refusal
pub type RoutineId = script.RoutineId
pub type Scope = script.Scope
pub type ScopeId = script.ScopeId
pub type Script = script.Script
pub type Step = script.Step

pub type Event = events.Event
pub type Machine = machine.Machine
pub type Progress = events.Progress
pub type Run = events.Run
pub type RunStatus = events.RunStatus

pub type Drone = drone.Drone
pub type Fault = drone.Fault
pub type Photo = drone.Photo
