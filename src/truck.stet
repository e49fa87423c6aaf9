// A made-up truck that's logged ten times a second, to try the packer on.
import random

pub const header = "time_s,speed_kmh,engine_rpm,pedal_pct,fuel_lph\n"

const rpm_per_kmh: List<F64> = [130.0, 92.0, 65.0, 46.0, 33.0, 24.0, 18.5, 14.5]
const cruising_speeds: List<F64> = [0.0, 0.0, 15.0, 25.0, 35.0, 50.0, 65.0, 90.0]
const idle_rpm = 600.0

pub type Truck {
  rng: random.Rng,
  tick: Int = 0,
  speed: F64 = 0.0,
  rpm: F64 = idle_rpm,
  pedal: F64 = 0.0,  // From 0 to 1.
  gear: Int = 0,
  shift_left: Int = 0,  // Ticks until the clutch closes.
  wanted_speed: F64 = 0.0,
  wanted_left: Int = 100,  // Ticks until the driver wants another speed.
  slope: F64 = 0.0,
  silence_left: [Int; 4] = [0; 4],  // Ticks until each sensor is back.
}

pub fn Truck.new(seed: Int) -> Truck { Truck { rng: random.new(seed) } }

// The gear that ties the engine to the wheels, counting from 0, or none while the clutch is open.
pub fn Truck.engaged_gear(self) -> Int? {
  if @shift_left == 0 and @speed * rpm_per_kmh[@gear] > idle_rpm { @gear } else { none }
}

// Drives for a tenth of a second, and returns the log's next line.
pub fn Truck.next_line(edit self) -> Text {
  @work_pedal()
  @change_gear()
  @move()
  @tick += 1

  is_coasting = @pedal == 0.0 and @engaged_gear() is not none
  fuel = if is_coasting { 0.0 } else { 2.0 + 0.045 * @pedal * @rpm + 0.1 * @rng.normal() }
  rpm = @rpm + 1.5 * @rng.normal()
  cells = [
    @sense(0, @speed, 0.01, 2),
    @sense(1, rpm, 1.0, 0),
    @sense(2, 100.0 * @pedal, 0.4, 1),
    @sense(3, fuel, 0.05, 2),
  ]

  "{@tick / 10}.{@tick % 10},{cells.join(",")}\n"
}

fn Truck.work_pedal(edit self) {
  @wanted_left -= 1
  if @wanted_left == 0 {
    @wanted_speed = cruising_speeds[@rng.below(cruising_speeds.size)]
    @wanted_left = 300 + @rng.below(900)
  }

  wants_power = @wanted_speed > 0.0 and @speed < @wanted_speed + 4.0 and @shift_left == 0
  aim = if wants_power {
    0.3 + 0.07 * (@wanted_speed - @speed) + 0.04 * @rng.normal()
  } else {
    -0.3
  }

  @pedal = (@pedal + 0.25 * (aim - @pedal)).clamp(0.0, 1.0)
}

fn Truck.change_gear(edit self) {
  if @shift_left > 0 {
    @shift_left -= 1
    return
  }

  geared_rpm = @speed * rpm_per_kmh[@gear]
  up = geared_rpm > 1650.0 and @gear < rpm_per_kmh.size - 1
  down = geared_rpm < 950.0 and @gear > 0
  if up or down { (@gear, @shift_left) = (@gear + Int(up) - Int(down), 6) }
}

fn Truck.move(edit self) {
  @slope = 0.995 * @slope + 0.002 * @rng.normal()
  push = if @shift_left == 0 { 0.04 * @pedal * rpm_per_kmh[@gear].sqrt() } else { 0.0 }
  brake = if @speed > @wanted_speed + 10.0 or @wanted_speed == 0.0 { 0.2 } else { 0.0 }
  drag = 0.03 + 0.000004 * @speed * @speed + @slope
  bumps = if @speed > 0.0 { 0.03 * @rng.normal() } else { 0.0 }
  @speed = max(@speed + push - brake - drag + bumps, 0.0)

  geared_rpm = max(@speed * rpm_per_kmh[@gear], idle_rpm)
  @rpm = if @engaged_gear() is none { @rpm + 0.4 * (geared_rpm - @rpm) } else { geared_rpm }
}

// Rounds a value to its sensor's step. Now and then, a sensor says nothing for a while.
fn Truck.sense(edit self, sensor: Int, value: F64, step: F64, places: Int) -> Text {
  if @rng.below(3000) == 0 { @silence_left[sensor] = 1 + @rng.below(20) }
  if @silence_left[sensor] == 0 { return ((value / step).round() * step).to_fixed(places) }
  @silence_left[sensor] -= 1
  ""
}
