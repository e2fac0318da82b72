import ./allocation { march }

// A request for some days in March.
pub fn request(
  title: Title,
  specialty: Specialty,
  hours: BookHours,
  first: Int,
  last: Int,
) -> Request {
  Request { title, specialty, hours, delivery: march(first), deadline: march(last) }
}
