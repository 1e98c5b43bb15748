// The words, the band of weight and the controls that lie over the picture.
import icons { Icon }
import widgets/floating { Placement }
import widgets/menus { Popover }
import ./hand
import ./land/sea
import ./minga/house { LogLoad }
import ./minga/minga { Settings }
import ./minga/story
import ./rules/bearing { Bearing, Kilograms }
import ./rules/breath
import ./rules/figures
import ./rules/haul
import ./session

pub view Heading() {
  live chapter = story.chapter(session.current)
  live caption = story.caption(session.current)

  <header>
    <h1>"Who Carries the House"</h1>
    <p role="status"><b>{@chapter.title}</b>" "<span>{@caption}</span></p>
    if not hand.has_tried {
      <small>"Press the ground or the sea to stir it. Scroll or pinch to zoom."</small>
    }
    <small class="keys">"Zoom with + and −, hold Space to press, and move with the arrows."</small>
  </header>
}

pub view Panel() {
  <footer>
    if session.current.lowest_breath() is some(lowest) {
      <section class="oxen" aria-label="The oxen on the ropes">
        <Gauge
          label="Effort"
          amount={breath.whole_percent(session.current.average_effort())}
          unit="%"
        />
        <Gauge label="Breath" amount={breath.whole_points(lowest)}/>
      </section>
    }
    if session.current.house.bearing is some(shares) {
      <Band
        shares={shares}
        logs={session.current.house.log_loads()}
        on_skids={session.current.house.skid_load()}
      />
    }
    <Sliders settings={session.settings}/>
    <Buttons/>
  </footer>
}

view Band(shares: Bearing, logs: List<LogLoad>, on_skids: Kilograms) {
  (ground, water) = figures.ground_and_water(shares)

  <section class="band" aria-label="Who carries the house">
    <span class="ground">"Ground {ground.with_commas()} kg"</span>
    <span class="water">"Water {water.with_commas()} kg"</span>
    <div class="bar">
      for number, log in logs key number {
        <div class="gold" style.width="{percent_of_house(log.kg)}%"></div>
      }
      if on_skids > 0 {
        <div class="skids" style.width="{percent_of_house(on_skids)}%"></div>
      }
      <div class="blue" style.width="{percent_of_house(shares.on_water)}%"></div>
    </div>
    <div class="loads">
      <small id="logs-label">"Logs, stern to bow, in kg"</small>
      if on_skids > 0 {
        <small>"Bare skids {figures.rounded(on_skids).with_commas()} kg"</small>
      }
      <ol aria-labelledby="logs-label" style.--count="{max(logs.size, 1)}">
        for number, log in logs key number { <li>{figures.rounded(log.kg).with_commas()}</li> }
      </ol>
    </div>
  </section>
}

fn percent_of_house(kg: Int) -> F64 { F64(kg) * 100.0 / F64(bearing.house_kg) }

view Gauge(label: Str, amount: Int, unit: Str = "") {
  <div class="gauge">
    <span>"{label} {amount}{unit}"</span>
    <div role="meter" aria-label={label} aria-valuenow={amount}>
      <div style.width="{amount}%"></div>
    </div>
  </div>
}

view Slider(label: Str, reading: Str, low: Int, high: Int, at: Int, on.slide: Int) {
  <label>
    <span>{label}" "<span class="reading">{reading}</span></span>
    <input
      type="range"
      aria-label={label}
      aria-valuetext={reading}
      min={low}
      max={high}
      value={at}
      on.input={on.slide(value)}
    />
  </label>
}

fn tenths(amount: F32) -> Int { (amount * 10).round().to_int_clamped(-100, 100) }

table weather(rain_tenths: Int) -> Str {
  0     => "none"
  1..=3 => "drizzle"
  4..=7 => "showers"
  else  => "downpour"
}

view Sliders(settings: Settings) {
  tide = tenths(settings.tide else session.current.sea.level)

  <div class="sliders">
    <Slider
      label="Rain"
      reading={weather(tenths(settings.rain))}
      low={0}
      high={10}
      at={tenths(settings.rain)}
      on.slide={session.choose(Settings { ..session.settings, rain: F32(value) / 10 })}
    />
    <Slider
      label="Ox teams"
      reading="{settings.teams}"
      low={0}
      high={haul.most_teams}
      at={settings.teams}
      on.slide={session.choose(Settings { ..session.settings, teams: value })}
    />
    <Slider
      label="Log spacing"
      reading="{settings.spacing.to_fixed(1)} m"
      low={10}
      high={28}
      at={tenths(settings.spacing)}
      on.slide={session.choose(Settings { ..session.settings, spacing: F32(value) / 10 })}
    />
    <Slider
      label="Boats"
      reading="{settings.boats}"
      low={0}
      high={haul.most_boats}
      at={settings.boats}
      on.slide={session.choose(Settings { ..session.settings, boats: value })}
    />
    <Slider
      label="Tide"
      reading="{(F32(tide) / 10).to_fixed(1)} m"
      low={tenths(sea.low_water)}
      high={tenths(sea.high_water)}
      at={tide}
      on.slide={hold_tide(F32(value) / 10)}
    />
    <label class="switch">
      <input
        type="checkbox"
        role="switch"
        checked={settings.tide is none}
        on.change={hold_tide(if checked { none } else { session.current.sea.level })}
      />
      "Let the tide run"
    </label>
  </div>
}

fn hold_tide(level: F32?) { session.choose(Settings { ..session.settings, tide: level }) }

view Buttons() {
  live is_home = session.current.stage == :home

  <div class="buttons">
    <button
      class="primary"
      disabled={@is_home or session.current.are_logs_lashed() or session.current.is_halted()}
      on.click={session.heave()}
    >
      "Heave!"
    </button>
    <Tool
      label={if session.is_paused { "Play" } else { "Pause" }}
      icon={if session.is_paused { icons.play } else { icons.pause }}
      on.press={session.toggle_pause()}
    />
    <Tool
      label="Skip ahead"
      icon={icons.skip_forward}
      is_disabled={@is_home}
      on.press={session.skip_ahead()}
    />
    <Tool label="Another coast" icon={icons.refresh_cw} on.press={session.next_coast()}/>
    <TuckedSliders/>
  </div>
}

// The styles show this in place of the panel's own sliders, in a window that has no room for them.
// It opens above the gauges.
view TuckedSliders() {
  <div class="tucked">
    <Popover
      class="ghost icon"
      aria-label="Settings"
      data-tip="Settings"
      popup_label="The minga's settings"
      popup_class="settings"
      placement={Placement { side: :top, align: :end, gap: 36 }}
    >
      view label() { <Icon name={icons.sliders_horizontal}/> }
      <Sliders settings={session.settings}/>
    </Popover>
  </div>
}

view Tool(label: Str, icon: icons.Drawing, is_disabled: Bool = false, on.press) {
  <button
    class="ghost icon"
    aria-label={label}
    data-tip={label}
    disabled={is_disabled}
    on.click={on.press()}
  >
    <Icon name={icon}/>
  </button>
}
