// The drawing in Fig. 2, which gives one planting's stages as dimensions. It isn't to scale.
import ../rules/calendar
import ../rules/planting { Planting }
import ../state/plan
import ../wording

const ground = 58
const first_station = 32
const station_gap = 85

fn station_x(station: Int) -> Int { first_station + station * station_gap }

pub view LifeCycle(planting: Planting) {
  is_picked = planting.isolation == :picked

  <svg viewBox="0 0 320 122" role="img" aria-label="The stages of {planting.name}">
    <Soil/>
    <ellipse class="husk" cx={first_station} cy={ground - 4} rx="5" ry="3.2"/>
    <Plant x={62} height={16}/>
    <Plant x={92} height={32}/>
    <g class.forgone={is_picked}>
      <Plant x={140} height={42}><Flower/></Plant>
      <Plant x={178} height={46}><Flower/></Plant>
      <Plant x={226} height={40}><Pod is_ripe={false}/></Plant>
      <Plant x={266} height={36}><Pod is_ripe={true}/></Plant>
    </g>
    <Station at={0} day={planting.sown} label="sow"/>
    if is_picked {
      life = planting.life(plan.garden.margin)
      <Dimension from={0} days={life.last - life.first}/>
      <Station at={1} day={life.last} label="pick by"/>
    } else {
      <Dimension from={0} days={planting.timing.to_flower}/>
      <Station at={1} day={planting.bloom().first} label="first flower"/>
      <Dimension from={1} days={planting.timing.in_flower}/>
      <Station at={2} day={planting.bloom().last} label="last flower"/>
      <Dimension from={2} days={planting.timing.to_ripen}/>
      <Station at={3} day={planting.ripe()} label="ripe seed"/>
    }
  </svg>
}

view Soil() {
  <path d="M10 {ground}H310"/>
  for x in 16..=310 by 6 { <path class="thin" d="M{x} {ground}l-6 6"/> }
}

// A stem with pairs of leaves. Its children are drawn at its tip.
view Plant(x: Int, height: Int, children: view()) {
  <g transform="translate({x} {ground})">
    <path d="M0 0V{-height}"/>
    for y in 9..height - 6 by 13 {
      <path class="leaf" d="M0 {-y}q3-9 13-8q-3 9-13 8q-3-9-13-8q3 9 13 8z"/>
    }
    <g transform="translate(0 {-height})">children()</g>
  </g>
}

view Flower() {
  for angle in 0..360 by 72 {
    <ellipse class="petal" cy="-5.5" rx="3.4" ry="4.6" transform="rotate({angle})"/>
  }
  <circle class="husk" r="2.6"/>
}

view Pod(is_ripe: Bool) {
  <path class={if is_ripe { "husk" } else { "leaf" }} d="M0 2q-10-9 0-19q10 10 0 19z"/>
  if is_ripe {
    for y in [-3, -7, -11] { <circle class="ink" cy={y} r="0.9"/> }
  }
}

view Station(at: Int, day: Int, label: Str) {
  x = station_x(at)

  <path class="thin" d="M{x} {ground + 9}v23"/>
  <text class="date" x={x} y="103">{plan.date(day.floor_mod(calendar.days_in_year))}</text>
  <text class="label" x={x} y="116">{label}</text>
}

// A line with an arrowhead at each end, from one station to the next.
view Dimension(from: Int, days: Int) {
  (left, right) = (station_x(from), station_x(from + 1))

  <path class="thin ink" d="M{left} 84l7-2v4zH{right}M{right} 84l-7-2v4z"/>
  <text class="length" x={(left + right) / 2} y="80">{wording.days(days)}</text>
}
