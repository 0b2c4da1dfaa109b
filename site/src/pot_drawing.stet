// A drawing of a pot. The water in it sinks as it dries, and then its plant starts to wilt.
import ../../src/garden { Plant }
import ../../src/moisture { PotState }

// The words beside a drawing say all that it does, so screen readers skip it.
pub view PotDrawing(pot: PotState) {
  <Drawing
    plant={pot.details.plant}
    water={(pot.days_left * 100 / pot.details.moist_days).clamp(0, 100)}
    wilt={(1 - pot.days_left).clamp(0, 3)}
  />
}

// `water` is a percentage, and `wilt` goes from 0 to 3.
pub view Drawing(plant: Plant, water: Int = 100, wilt: Int = 0) {
  live depth = 20.0 * F64(water) / 100.0

  <svg class="drawing wilt-{wilt}" viewBox="0 0 100 100" aria-hidden="true">
    <ellipse class="shadow" cx="50" cy="96" rx="24" ry="3"/>
    match plant {
      :flowers => <Flowers droop={wilt * 9}/>
      :herb => <Herb droop={wilt * 13}/>
      :vegetable => <Vegetable droop={wilt * 16}/>
      :shrub => <Shrub droop={wilt * 14}/>
      :trailing => <Tuft droop={wilt * 9}/>
      :succulent => <Succulent droop={wilt * 5}/>
    }
    <path class="clay" d="M30 68h40l-4 25a3 3 0 0 1-3 3H37a3 3 0 0 1-3-3z"/>
    <rect class="rim" x="26" y="61" width="48" height="10" rx="3"/>
    <rect class="gauge" x="44" y="73" width="12" height="20" rx="3"/>
    <rect class="water" x="44" y={93.0 - @depth} width="12" height={@depth} rx="3"/>
    if plant is :trailing { <Vines/> }
  </svg>
}

// A leaf grows from (x, y), and leans `angle` degrees to the right.
view Leaf(x: Int, y: Int, angle: Int, size: F64 = 1.0, is_pale: Bool = false) {
  <path
    class="leaf"
    class.pale={is_pale}
    d="M0 0C-7-6-7-15 0-22C7-15 7-6 0 0z"
    transform="translate({x} {y}) rotate({angle}) scale({size})"
  />
}

view LeafPair(y: Int, angle: Int, size: F64 = 1.0, is_pale: Bool = false) {
  <Leaf x={50} y={y} angle={-angle} size={size} is_pale={is_pale}/>
  <Leaf x={50} y={y} angle={angle} size={size} is_pale={is_pale}/>
}

view Flowers(droop: Int) {
  <LeafPair y={63} angle={50 + droop} size={1.1}/>
  <Bloom angle={-24 - droop} top={28}/>
  <Bloom angle={26 + droop} top={26}/>
  <Bloom angle={droop / 2} top={15}/>
}

view Bloom(angle: Int, top: Int) {
  <g transform="rotate({angle} 50 63)">
    <path class="stem" d="M50 63V{top}"/>
    for petal in 0..5 {
      <circle class="petal" cx="50" cy={top - 5} r="4.2" transform="rotate({petal * 72} 50 {top})"/>
    }
    <circle class="pollen" cx="50" cy={top} r="3"/>
  </g>
}

view Herb(droop: Int) {
  <path class="stem" d="M50 63V26"/>
  <LeafPair y={57} angle={66 + droop} size={1.3}/>
  <LeafPair y={44} angle={54 + droop} size={1.15} is_pale={true}/>
  <LeafPair y={31} angle={40 + droop} size={0.85}/>
  <Leaf x={50} y={28} angle={droop} size={0.8} is_pale={true}/>
}

view Vegetable(droop: Int) {
  <path class="stem" d="M50 63V18M50 42l-12 5M50 30l11 6M50 50l10 3"/>
  <LeafPair y={42} angle={68 + droop} size={1.25}/>
  <LeafPair y={29} angle={58 + droop} size={1.05} is_pale={true}/>
  <LeafPair y={19} angle={36 + droop} size={0.7}/>
  <circle class="fruit" cx="37" cy="51" r="6"/>
  <circle class="fruit" cx="62" cy="39" r="5"/>
  <circle class="fruit" cx="62" cy="55" r="4.5"/>
}

view Shrub(droop: Int) {
  <path class="trunk" d="M50 63V34"/>
  for angle in [25, 75, 120] {
    <LeafPair y={32} angle={angle + droop} size={1.25}/>
  }
  for angle in [0, 50, 98] {
    <LeafPair y={32} angle={angle + droop} size={1.05} is_pale={true}/>
  }
  <circle class="pollen" cx="39" cy="36" r="3.5"/>
  <circle class="pollen" cx="60" cy="30" r="3.5"/>
}

view Succulent(droop: Int) {
  <g class="fleshy">
    <Leaf x={50} y={65} angle={0} size={1.9}/>
    <LeafPair y={65} angle={26 + droop} size={1.7} is_pale={true}/>
    <LeafPair y={65} angle={56 + droop} size={1.4}/>
  </g>
}

view Tuft(droop: Int) {
  <LeafPair y={64} angle={18 + droop} size={1.45} is_pale={true}/>
  <LeafPair y={64} angle={52 + droop} size={1.35}/>
}

// These hang in front of the pot.
view Vines() {
  <path class="stem" d="M40 61Q20 52 21 88M60 61Q80 52 79 82"/>
  for (x, y, angle) in [(28, 59, -60), (22, 69, -110), (21, 77, 140), (21, 85, -160)] key y {
    <Leaf x={x} y={y} angle={angle} size={0.58} is_pale={y % 4 == 1}/>
    <Leaf x={100 - x} y={y - 2} angle={-angle} size={0.58} is_pale={y % 4 != 1}/>
  }
}
