// The screen for the sample stems: a list of them, and the one that's open.
import icons { Icon }
import widgets/toasts
import ./cruise_form { CruiseForm }
import ./cut_list { CutList }
import ./desk
import ./entries { trees_from_text }
import ./half_typed
import ./marker { Marker }
import ./outline { Scale }
import ./remove_button { RemoveButton }
import ./screens
import ./stem { Defect, Stem, max_name_size }
import ./stem_editor { stem_editor }
import ./stem_edits
import ./stem_fields { Defects, Taper }
import ./stem_form { StemForm }
import ./stem_picture { Legend, Ruler, StemPicture }
import ./tree_count { TreeCount }
import ./words

pub view Stand() {
  var is_adding = false
  var is_pasting = false

  <div class="stand">
    <section class="panel stems" aria-label="Sample stems">
      <header>
        <h2>"Stems"</h2>
        <button
          class="small primary"
          disabled={not desk.job.has_room()}
          on.click={@is_adding = true}
        >
          <Icon name={icons.plus}/>"Add stem"
        </button>
      </header>
      <button class="small paste" on.click={@is_pasting = true}>
        <Icon name={icons.clipboard_paste}/>"Paste a cruise sheet"
      </button>
      <ul>
        for i, cut in desk.stems key i {
          <li>
            <button class="plain" aria-current={screens.stem == i} on.click={screens.open_stem(i)}>
              <span>
                <strong>{cut.profile.stem.name}</strong>
                <small>
                  "{words.meters(cut.profile.length())} m × {words.centimeters(cut.profile.diameters[0])} cm"
                </small>
              </span>
              <span class="worth">
                {words.money(cut.value())}
                <TreeCount trees={cut.profile.stem.trees}/>
              </span>
            </button>
          </li>
        }
      </ul>
    </section>
    if screens.stem is some(index) {
      <OpenStem key={index} index={index}/>
    } else {
      <p class="panel empty">"There are no stems yet. Add a few that are typical of the stand."</p>
    }
    if @is_adding { <StemForm on.close={@is_adding = false}/> }
    if @is_pasting { <CruiseForm on.close={@is_pasting = false}/> }
  </div>
}

// Only the parts that hold an entry have the stem's key, so that Remove keeps the focus.
view OpenStem(index: Size) {
  live cut = desk.stems[index]
  live scale = Scale.fitting([@cut.profile])
  live editor = stem_editor(index, @cut.profile.stem)

  fn mark(defect: Defect) {
    @editor.save(it => stem_edits.add_defect(it, defect.flaw, defect.from, defect.to))
    if @editor.problem is some(reason) { toasts.show(reason, kind: :error) }
  }

  <div class="open">
    <section class="panel portrait">
      <StemHeader index={index} stem={@cut.profile.stem}/>
      <Marker key={half_typed.stem_key} scale={@scale} on.mark={mark(value)}>
        <Ruler scale={@scale}/>
        <StemPicture mill={desk.mill} cut={@cut} scale={@scale}/>
      </Marker>
    </section>
    <div class="left"><Taper key={half_typed.stem_key} index={index} profile={@cut.profile}/></div>
    <div class="right">
      <Defects key={half_typed.stem_key} index={index} stem={@cut.profile.stem}/>
      <section class="panel cuts">
        <header>
          <h2>"Best cuts: {words.money(@cut.value())}"</h2>
          <p class="each">
            "This is one tree. The stem stands for " <TreeCount trees={@cut.profile.stem.trees}/>
          </p>
        </header>
        <CutList mill={desk.mill} cut={@cut}/>
      </section>
    </div>
  </div>
}

view StemHeader(index: Size, stem: Stem) {
  live editor = stem_editor(index, stem)

  fn duplicate() {
    var twin = copy stem
    twin.name = desk.job.next_stem_name()
    screens.add_stem(twin)
  }

  fn remove() {
    toasts.show("Removed {stem.name}. Undo brings it back.")
    desk.change(job => _ = job.stems.remove(index))
  }

  <header>
    <input
      key={half_typed.stem_key}
      class="title"
      aria-label="Stem's name"
      maxlength={max_name_size}
      value={stem.name}
      on.change={@editor.save_or_notify(it => stem_edits.rename(it, value))}
    />
    <label class="count">
      "Trees"
      <input
        key={half_typed.stem_key}
        inputmode="numeric"
        value="{stem.trees}"
        on.change={@editor.save_or_notify(it => it.with_trees(trees_from_text(value)))}
      />
    </label>
    <Legend mill={desk.mill}/>
    <div>
      <button
        class="ghost icon"
        aria-label="Duplicate stem"
        data-tip="Duplicate"
        disabled={not desk.job.has_room()}
        on.click={duplicate()}
      >
        <Icon name={icons.copy_plus}/>
      </button>
      <RemoveButton label="Remove stem" on.remove={remove()}/>
    </div>
  </header>
}
