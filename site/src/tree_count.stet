// How many trees a stem stands for, to go beside its own picture or value.
import ./units { Trees }

pub view TreeCount(trees: Trees) {
  <span class="trees" class.none={trees == 0}>
    if trees == 0 { "0 trees, left out" } else { {trees.with_noun("tree", "trees")} }
  </span>
}
