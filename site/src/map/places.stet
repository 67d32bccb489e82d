// Where the towns are.
import shading { Vec2, vec2 }

// `radius` is how far the town will spread when it's fully grown.
pub data Town { at: Vec2, radius: F32 }

pub const towns: List<Town> = [
  Town { at: vec2(258, 385), radius: 52 },
  Town { at: vec2(537, 315), radius: 72 },
  Town { at: vec2(625, 690), radius: 58 },
  Town { at: vec2(850, 435), radius: 88 },
  Town { at: vec2(905, 165), radius: 62 },
  Town { at: vec2(1168, 375), radius: 66 },
  Town { at: vec2(1195, 700), radius: 56 },
]

pub fn nearest_town(at: Vec2) -> Town {
  towns.min_by(town => (town.at - at).length()) else panic("there are no towns")
}
