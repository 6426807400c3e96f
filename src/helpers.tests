import ./route { Route }
import ./route_file

// Reads a route that names no kinds of night.
pub fn plain_route(text: Str) -> Route {
  [only] = route_file.parse(text).kinds else panic("the test's route has one kind")
  only.route
}
