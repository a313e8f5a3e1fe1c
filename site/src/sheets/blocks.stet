// One class's sheet for any rain: its fair moves, and a block for each span that changes them.
import ../rules/clock
import ../rules/rain { Warning }
import ../rules/spans { Span, Time }
import ../survey { Change, Crew, Moves }
import ./crew { DriversPage, MoveTable }
import ./legend { Legend }
import ./sketch { Sketch }

pub view BlockSheet(sheet: Crew, warning: Warning) {
  <DriversPage class={sheet.class} party={sheet.party} heading="Any rain">
    <Legend warning={warning}/>
    <Finder blocks={sheet.blocks}/>
    <div class="fair">
      <h4>"Fair moves"</h4>
      <MoveTable
        label="Fair moves of the {sheet.class.label()}"
        moves={sheet.fair.words}
        times={sheet.fair.times.map(time => Time.on_clock(time))}
      />
    </div>
    <Sketch routes={sheet.rain_moves().map(it => it.route())}/>
    for i, block in sheet.blocks { <Block sheet={sheet} number={i + 1} block={block}/> }
  </DriversPage>
}

// The blocks may run over several pages, so the first page lists them all.
view Finder(blocks: List<Span<Change>>) {
  <div class="finder">
    if blocks.is_empty() {
      "Keep to the fair moves, whenever it rains."
    } else {
      "Use the block for the rain's start. For any other start, keep to the fair moves."
      <ol>
        for i, block in blocks { <li><b>{block.label()}</b>" Block {i + 1}"</li> }
      </ol>
    }
  </div>
}

view Block(sheet: Crew, number: Int, block: Span<Change>) {
  name = sheet.class.label()

  <div class="block">
    <h4>
      <span>"Rain starts " <b>{block.label()}</b></span>
      <small>" Block {number} of {sheet.blocks.size} for the {name}"</small>
    </h4>
    <p>{takeover(sheet.fair, block.words.kept)}</p>
    <MoveTable
      label="Moves of the {name} if the rain starts {block.label()}"
      moves={block.words.moves}
      times={block.times}
    />
  </div>
}

fn takeover(fair: Moves, kept: Int) -> Text {
  if kept == 0 { return "Replaces all {fair.words.size} fair moves." }
  last = fair.words[kept - 1].crossing
  "Takes over after the {clock.text(fair.times[kept - 1])} move, {last.from.label} → {last.to.label}."
}
