// Strain is counted in points, for each part of the body by itself.
import fields
import json { Json }

pub table BodyPart | label: Str {
  wrists           | "Wrists"
  shoulders        | "Shoulders"
  back             | "Back"
}

pub const max_rating = 10

// The page highlights a rating from here up.
pub const hard_rating = 7

pub type Rating = Int where 0 <= it <= max_rating, "Enter a rating from 0 to 10."

// The points that one turn at a station adds.
pub data Ratings { wrists: Rating, shoulders: Rating, back: Rating }

pub Ratings is fields.Fields

pub fn Ratings.on(self, body_part: BodyPart) -> Rating {
  match body_part {
    :wrists => @wrists
    :shoulders => @shoulders
    :back => @back
  }
}

pub type Limit = Int where 0 <= it <= 120, "Enter a limit from 0 to 120."

// The most points that one person's turns may add up to in a day.
pub data Limits { wrists: Limit, shoulders: Limit, back: Limit }

pub Limits is Json

pub fn Limits.on(self, body_part: BodyPart) -> Limit {
  match body_part {
    :wrists => @wrists
    :shoulders => @shoulders
    :back => @back
  }
}
