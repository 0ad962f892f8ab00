// Shares airport ride requests among waiting drivers. These are the names that other projects can
// import. Start with Queue, whose methods are in src/queue.stet and src/dispatch.stet.
pub module

import ./src/batch
import ./src/ids
import ./src/policy
import ./src/queue
import ./src/vehicles

pub type Queue = queue.Queue

// What a ride service supplies.
pub type DriverId = ids.DriverId
pub type RequestId = ids.RequestId
pub type Kind = vehicles.Kind
pub type Policy = policy.Policy
pub type Span = policy.Span

// What it gets back.
pub type Dispatch = queue.Dispatch
pub type Offer = queue.Offer
pub type Notice = queue.Notice
pub type Reason = batch.Reason
pub type Pass = queue.Pass
pub type Penalty = queue.Penalty
pub type Rejection = queue.Rejection

// What it can look up in a queue.
pub type Driver = queue.Driver
pub type Ride = queue.Ride
