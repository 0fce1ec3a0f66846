// The key to the map, drawn with the map's own pieces.
import ./buildings { Building }
import ./geometry { pipe_point }
import ./hydrant { Hydrant }
import ./pipes { Tag }
import ../rules/plan { read_plan }
import ../rules/worksheet { Range }

const sample = read_plan("[8] 5 (2) 9>4 (0)")

pub view Legend(draw: Int) {
  <ul>
    <Entry meaning="A tower that supplies 8"><Building junction={sample.junctions[0]}/></Entry>
    <Entry meaning="A house that uses 2"><Building junction={sample.junctions[1]}/></Entry>
    <Entry meaning="A pipe that carries up to 5"><SampleTag pipe={0}/></Entry>
    <Entry meaning="A meter that reads 4 east"><SampleTag pipe={1}/></Entry>
    <Entry meaning="Pencilled as 3 to 4 east">
      <SampleTag pipe={0} range={Range.between(3, 4)}/>
    </Entry>
    <Entry meaning="Pencilled as 2 west to 3 east">
      <SampleTag pipe={0} range={Range.between(-2, 3)}/>
    </Entry>
    <Entry meaning="A hydrant that may be open"><Hydrant mark={:unmarked} draw={draw}/></Entry>
    <Entry meaning="An open one, which draws {draw}"><Hydrant mark={:open} draw={draw}/></Entry>
  </ul>
}

view Entry(meaning: Str, children: view()) {
  <li>
    <svg viewBox="-42 -47 84 84" aria-hidden="true">children()</svg>
    {meaning}
  </li>
}

view SampleTag(pipe: Size, range: Range? = none) {
  center = pipe_point(sample, pipe)

  <g transform="translate({-center.x} {-center.y})">
    <Tag street={sample} pipe={pipe} flow={sample.pipes[pipe].meter} range={range}/>
  </g>
}
