// The command's JSON: the events that a ride service reports, and the replies to them.
import airport { Dispatch, DriverId, Kind, Offer, Queue, Reason, Rejection, RequestId, Span }
import json { Json }
import time { Timestamp }

type Event =
  | arrive(Arrival)
  | leave(OfDriver)
  | request(Request)
  | dispatch(Batch)
  | accept(Answer)
  | refuse(Answer)
  | cancel(Cancellation)
  | finish(Trip)
  | line

data Arrival { at: Timestamp, driver: DriverId, vehicle: Kind }
data OfDriver { driver: DriverId }
data Request { at: Timestamp, request: RequestId, needs: Kind }
data Batch { at: Timestamp }
data Answer { driver: DriverId, request: RequestId }
data Cancellation { request: RequestId }
data Trip { at: Timestamp, driver: DriverId, request: RequestId, trip_seconds: Span }

Event is Json { tag = :member("type") }

type Reply =
  | offer(Offer)
  | skipped(Skipped)
  | dispatched(Dispatched)
  | restored(OfDriver)
  | sent_to_back(OfDriver)
  | pass(NewPass)
  | line(Line)
  | rejected(Rejected)

data Skipped {
  driver: DriverId,
  request: RequestId,
  went_first: DriverId,
  reason: Reason,
  message: Text,
}

data Dispatched { unserved: List<RequestId> }
data NewPass { driver: DriverId, pass: Int, expires: Timestamp }
data Line { drivers: List<DriverId> }
data Rejected { line: Int, reason: Text, message: Text }

Reply is Json { tag = :member("type") }

// Applies one line of input, and prints each reply as a line. Returns false if it was rejected.
pub fn handle(edit queue: Queue, input: [u8], line: Int, print: fn(Str)) -> Bool {
  replies = apply(edit queue, json.decode_strict<Event>(input)) catch e {
    rejected = match e {
      json.Error(error) => Rejected { line, reason: "malformed", message: "{error}" }
      Rejection(rejection) => Rejected { line, reason: rejection.name, message: rejection.message }
    }

    print(json.encode(Reply.rejected(rejected)))
    return false
  }

  for reply in replies { print(json.encode(reply)) }
  true
}

fn apply(edit queue: Queue, event: Event) -> List<Reply> {
  match event {
    :arrive(Arrival { at, driver, vehicle }) => queue.arrive(driver, vehicle, at.moment())
    :leave(OfDriver { driver }) => queue.leave(driver)
    :request(Request { at, request, needs }) => queue.request(request, needs, at.moment())
    :dispatch(Batch { at }) => return describe(queue.dispatch(at.moment()))
    :accept(Answer { driver, request }) => queue.accept(driver, request)
    :refuse(Answer { driver, request }) => if queue.refuse(driver, request) is :sent_to_back {
      return [:sent_to_back(OfDriver { driver })]
    }
    :cancel(Cancellation { request }) => if queue.cancel(request) is some(driver) {
      return [:restored(OfDriver { driver })]
    }
    :finish(Trip { at, driver, request, trip_seconds }) => {
      if queue.finish(driver, request, trip_seconds, at.moment()) is some(pass) {
        return [:pass(NewPass { driver, pass: pass.number, expires: Timestamp.of(pass.expires) })]
      }
    }
    :line => return [:line(Line { drivers: queue.line() })]
  }

  []
}

fn describe(dispatch: Dispatch) -> List<Reply> {
  var replies = dispatch.offers.map(offer => Reply.offer(offer))
  for notice in dispatch.notices {
    replies.push(:skipped(Skipped {
      driver: notice.driver,
      request: notice.request,
      went_first: notice.went_first,
      reason: notice.reason,
      message: notice.reason.message,
    }))
  }

  replies.push(:dispatched(Dispatched { unserved: dispatch.unserved }))
  replies
}
