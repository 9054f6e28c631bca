// The sky behind the kiln, which shows the hour and the weather.
import ./clock
import ./firing { Firing }
import ./ink { Rgb }
import ./picture { Picture, clouds, noise }
import ./weather { Sky }

const zenith_by_minute = [(0, 0x2f2a5e), (70, 0x090c20), (510, 0x090c20), (600, 0x4a6a9e)]

const horizon_by_minute = [
  (0, 0xd4764a),
  (35, 0x5e3560),
  (90, 0x1b2444),
  (490, 0x1b2444),
  (555, 0x6e4670),
  (600, 0xf5b57c),
]

const haze = 0x59606e

// How far the wind carries smoke, cloud and rain sideways.
table wind(sky: Sky) -> Int {
  :calm or :fog    => 0
  :frost           => 1
  :breeze or :rain => 2
  :gale            => 6
}

table cloud_cover(sky: Sky) -> Int {
  :calm or :frost => 0
  :breeze         => 30
  :gale           => 55
  :rain           => 80
  :fog            => 100
}

pub fn draw(edit canvas: Picture, fire: Firing) {
  zenith = ink.gradient(zenith_by_minute, fire.minute())
  horizon = ink.gradient(horizon_by_minute, fire.minute())
  for y in 0..canvas.height {
    for x in 0..canvas.width {
      canvas.wash(x, y, ink.mix(zenith, horizon, y * 160 / canvas.height))
    }
  }

  draw_stars(edit canvas, fire)
  draw_moon(edit canvas, fire.tick)
  draw_ridge(edit canvas, ink.mix(horizon, 0x0a1418, 80))
  draw_clouds(edit canvas, fire)
  if fire.sky() == :rain { draw_rain(edit canvas, fire.tick) }
}

fn draw_stars(edit canvas: Picture, fire: Firing) {
  darkness = min(min(fire.minute(), clock.night_minutes - fire.minute()), 70)
  clearness = 100 - cloud_cover(fire.sky())
  for star in 0..canvas.width * canvas.height / 70 {
    x = (noise(star, 1) * 100 + noise(star, 2)) % canvas.width
    y = (noise(star, 3) * 100 + noise(star, 4)) % canvas.height
    twinkle = 20 + noise(star, 5) / 2 + noise(star, fire.tick / 4) / 8
    canvas.tint(x, y, 0xdfe6ff, twinkle * darkness * clearness / 7000)
  }
}

// The moon rises on the left, and sinks behind the hill by dawn.
fn draw_moon(edit canvas: Picture, tick: Int) {
  percent = tick * 100 / clock.night_ticks
  radius = canvas.height / 40 + 2
  center_x = canvas.width * (5 + percent * 6 / 10) / 100
  center_y = radius + 1 + canvas.height * (percent - 45).pow(2) / 8000
  for y in -radius..=radius {
    for x in -radius..=radius {
      if x * x + y * y <= radius * radius + radius / 2 {
        canvas.solid(center_x + x, center_y + y, 0xe4e2cc)
      }
    }
  }
}

fn draw_ridge(edit canvas: Picture, color: Rgb) {
  for x in 0..canvas.width {
    crest = canvas.height * (38 + clouds(x, 0, canvas.width / 6) / 4) / 100 + noise(x, 7) / 60
    for y in crest..canvas.height { canvas.wash(x, y, color) }
  }
}

fn draw_clouds(edit canvas: Picture, fire: Firing) {
  sky = fire.sky()
  drift = fire.tick * (1 + wind(sky) * 2) / 12
  for y in 0..canvas.height {
    for x in 0..canvas.width {
      thickness = clouds(x + drift, y * 3, 16) + cloud_cover(sky) - 100
      is_in_cloud = sky == :fog or y < canvas.height * 2 / 5
      if is_in_cloud { canvas.tint(x, y, haze, min(thickness * 2 / 3, 55)) }
    }
  }
}

fn draw_rain(edit canvas: Picture, tick: Int) {
  for y in 0..canvas.height {
    for x in 0..canvas.width {
      if noise(x + y / 3, y / 3 - tick) < 4 { canvas.tint(x, y, 0x8fb0d8, 35) }
    }
  }
}

// Draws smoke that rises from this point, and bends with the wind. `strength` is a percentage.
pub fn draw_plume(
  edit canvas: Picture,
  fire: Firing,
  from: (Int, Int),
  length: Int,
  strength: Int,
) {
  (x, y) = from
  for along in 0..length {
    center_x = x - along * wind(fire.sky()) / 3
    center_y = y - along * 3 / (3 + wind(fire.sky()))
    spread = along / 4 + 1
    for dx in -spread..=spread {
      puff = 30 + clouds(x + dx, along - fire.tick, 2)
      canvas.tint(
        center_x + dx,
        center_y,
        0x8d8794,
        strength * puff * (length - along) / length / 130,
      )
    }
  }
}
