// Whether one more copy can go on one host, and what that would take.
import ./app { Template }
import ./host { Host }

pub type Fit =
  | now
  | after_stops  // that have been ordered already
  | rejected

pub fn assess(host: Host, template: Template) -> Fit {
  if not host.is_available() { return :rejected }
  if host.offer.covers(host.load(_ => true).plus(template)) { return :now }
  if host.offer.covers(host.staying().plus(template)) { :after_stops } else { :rejected }
}
