// The side panel, with a tab for each fountain.
import icons { Icon }
import widgets/menus
import widgets/tabs
import ../rules/card {
  Fountain, Launch, Motion, Name, distance_step, longest_distance, longest_name, most_fountains,
}
import ../rules/stock { Stock }
import ./controls { Slider, TextField }
import ./pads { DrawingPad, FlutterPad }
import ./picture { Thumbnail }
import ./studio
import ./throws { ThrowList }

pub view FountainPanel() {
  live fountains = studio.card.fountains

  <aside class="panel" aria-label="Things to throw">
    <div class="things">
      <tabs.Tabs
        id="things"
        aria-label="Things"
        items={List.filled_by(@fountains.size, index => index)}
        selected={studio.selected}
        on.select={studio.select(value)}
      >
        view label(index) {
          if @fountains.get(index) is some(fountain) {
            <Thumbnail drawing={fountain.drawing}/>
            <span>{fountain.title()}</span>
          }
        }
      </tabs.Tabs>
      if @fountains.size < most_fountains { <AddMenu/> }
    </div>
    // The key drops any half-drawn stroke when another fountain is chosen.
    <tabs.Panel id="things" key={studio.selected}>
      <DrawingPad/>
      <ThrowList/>
      <FlutterPad/>
      <Settings/>
    </tabs.Panel>
  </aside>
}

view AddMenu() {
  <menus.Menu class="ghost">
    view label() {
      <Icon name={icons.plus}/>
      "Add"
    }
    <menus.MenuItem on.click={studio.add_fountain(Fountain { name: "My thing" })}>
      <span class="thumbnail"><Icon name={icons.pencil}/></span>
      "Draw my own"
    </menus.MenuItem>
    for stock in Stock.all {
      <menus.MenuItem on.click={studio.add_fountain(stock.fountain(studio.show.crowd))}>
        <Thumbnail drawing={stock.drawing()}/>
        {stock.label}
      </menus.MenuItem>
    }
  </menus.Menu>
}

view Settings() {
  live fountain = studio.fountain

  <section class="settings" aria-label="Settings">
    <div class="segmented" role="group" aria-label="Motion">
      for motion in Motion.all {
        <button
          aria-pressed={@fountain.motion == motion}
          data-tip={motion.hint}
          on.click={studio.change_fountain(it => it.motion = motion)}
        >
          {motion.label}
        </button>
      }
    </div>
    <Slider
      label="How many"
      amount={@fountain.rate}
      low={1}
      high={30}
      shown="{@fountain.rate} a second"
      on.slide={studio.change_fountain(it => it.rate = value)}
    />
    <Slider
      label="Size"
      amount={@fountain.reach}
      low={20}
      high={320}
      shown="{@fountain.reach}"
      on.slide={studio.change_fountain(it => it.reach = value)}
    />
    <Slider
      label="Speed"
      amount={@fountain.speed}
      low={30}
      high={150}
      shown="{@fountain.speed}%"
      on.slide={studio.change_fountain(it => it.speed = value)}
    />
    <Slider
      label="Variety"
      amount={@fountain.variety}
      low={0}
      high={100}
      shown="{@fountain.variety}%"
      on.slide={studio.change_fountain(it => it.variety = value)}
    />
    <LaunchSettings/>
    <label class="switch">
      <input
        type="checkbox"
        role="switch"
        checked={@fountain.is_in_front}
        on.change={studio.change_fountain(it => it.is_in_front = checked)}
      />
      "In front of the crowd"
    </label>
    <TextField
      label="Name"
      text={@fountain.name}
      longest={longest_name}
      on.write={if Name.of(value) is some(name) { studio.change_fountain(it => it.name = name) }}
    />
    <button
      class="ghost"
      aria-label="Remove {@fountain.title()}"
      disabled={studio.card.fountains.size == 1}
      on.click={studio.remove_fountain()}
    >
      <Icon name={icons.trash_2}/>
      "Remove"
    </button>
  </section>
}

view LaunchSettings() {
  live fountain = studio.fountain

  <div class="launch">
    <span>"Launch"</span>
    <div class="segmented" role="group" aria-label="Launch">
      for launch in Launch.all {
        <button
          aria-pressed={@fountain.launch == launch}
          on.click={studio.change_fountain(it => it.launch = launch)}
        >
          {launch.label}
        </button>
      }
    </div>
    if @fountain.launch == :near_throws {
      <Slider
        label="Distance"
        amount={@fountain.distance}
        low={0}
        high={longest_distance}
        step={distance_step}
        shown="{@fountain.distance}"
        on.slide={studio.change_fountain(it => it.distance = value)}
      />
    }
  </div>
}
