// Every sample stem, cut for its best value.
import ./area { Area }
import ./board
import ./desk
import ./marks { Mark, marks_of }
import ./outline { Scale }
import ./screens
import ./stem_picture { EarlierCuts, Legend, Ruler, StemPicture }
import ./tickets { CutStem }
import ./tree_count { TreeCount }
import ./words

pub view Yard() {
  live scale = Scale.fitting(desk.stems.map(cut => cut.profile))
  live recut = desk.stems.count(cut => cuts_before_edit(cut) is not none)

  <section class="panel yard" aria-label="Best cuts">
    <header>
      <hgroup>
        <h2>"Best cuts"</h2>
        <p role="status">
          if @recut > 0 {
            "That edit recut {@recut.with_noun("stem", "stems")}. A thin bar shows where the logs were."
          } else {
            "Butts are on the left, and lengths are in meters."
          }
        </p>
      </hgroup>
      <Legend mill={desk.mill}/>
    </header>
    if desk.stems.is_empty() {
      <div class="empty">
        <p>"There are no stems to cut yet."</p>
        <button on.click={screens.show(:stems)}>"Enter some stems"</button>
      </div>
    } else {
      <div class="line"><div class="drawing"><Ruler scale={@scale}/></div></div>
    }
    <ol>
      for i, cut in desk.stems key i { <StemRow index={i} cut={cut} scale={@scale}/> }
    </ol>
  </section>
}

view StemRow(index: Size, cut: CutStem, scale: Scale) {
  live was = cuts_before_edit(cut)

  // The outlines show where the picked cell's logs come from, and a stem that's left out gives
  // none.
  live marked = if cut.trees() > 0 { board.cell.map(cell => Area.of(cell)) } else { none }

  <li class="line" class.recut={@was is not none}>
    <button class="link name" on.click={screens.open_stem(index)}>{cut.profile.stem.name}</button>
    <div class="drawing">
      if @was is some(earlier) { <EarlierCuts marks={earlier} scale={scale}/> }
      <StemPicture mill={desk.mill} cut={cut} scale={scale} marked={@marked}/>
    </div>
    <div class="worth">
      <span class="value">{words.money(cut.value())}</span>
      <TreeCount trees={cut.profile.stem.trees}/>
    </div>
  </li>
}

// Returns how this same stem was cut before the latest edit, if that was differently.
fn cuts_before_edit(cut: CutStem) -> List<Mark>? {
  earlier = try desk.earlier
  was = try earlier.stems.first_where(it => it.profile.stem == cut.profile.stem)
  marks = marks_of(was, earlier.mill, desk.mill)
  if marks == marks_of(cut, desk.mill, desk.mill) { none } else { marks }
}
