// The ride service's own names for its drivers and requests. The two can't be mixed up.

pub type DriverId = distinct Text
pub type RequestId = distinct Text
