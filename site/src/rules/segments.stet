// The ways in which visitors can be told apart.

import json { Json }

// What visitors do after they're assigned may depend on the version that they got. Filtering on it
// picks different kinds of people from A and from B, which undoes the randomization.
pub table Facet | label: Str      | is_after_assignment: Bool {
  device        | "Device"        | false
  country       | "Country"       | false
  signup        | "Signup date"   | false
  promo         | "Promo code"    | true
  pace          | "Checkout pace" | true
}

// One bar of a chart. `percent` is its usual share of the visitors.
pub table Segment | facet: Facet | label: Str    | percent: Int {
  phone           | :device      | "Phone"       | 48
  desktop         | :device      | "Desktop"     | 38
  tablet          | :device      | "Tablet"      | 14
  usa             | :country     | "USA"         | 30
  india           | :country     | "India"       | 19
  germany         | :country     | "Germany"     | 16
  brazil          | :country     | "Brazil"      | 14
  japan           | :country     | "Japan"       | 12
  canada          | :country     | "Canada"      | 9
  january         | :signup      | "Jan"         | 6
  february        | :signup      | "Feb"         | 5
  march           | :signup      | "Mar"         | 6
  april           | :signup      | "Apr"         | 7
  may             | :signup      | "May"         | 8
  june            | :signup      | "Jun"         | 7
  july            | :signup      | "Jul"         | 7
  august          | :signup      | "Aug"         | 8
  september       | :signup      | "Sep"         | 9
  october         | :signup      | "Oct"         | 10
  november        | :signup      | "Nov"         | 14
  december        | :signup      | "Dec"         | 13
  used_code       | :promo       | "Used a code" | 20
  no_code         | :promo       | "No code"     | 80
  hurried         | :pace        | "Hurried"     | 55
  lingered        | :pace        | "Lingered"    | 45
}

pub Segment is Json

pub fn Facet.segments(self) -> List<Segment> {
  Segment.all.filter(segment => segment.facet == self)
}

// All that a filter can know about a visitor.
pub data Profile {
  device: Segment,
  country: Segment,
  signup: Segment,
  promo: Segment,
  pace: Segment,
}
  where device.facet == :device
    and country.facet == :country
    and signup.facet == :signup
    and promo.facet == :promo
    and pace.facet == :pace

expect Facet.all.all(facet => facet.segments().sum(segment => segment.percent) == 100)
