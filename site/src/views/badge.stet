// A key's picture, on a disc of its color.
import icons { Icon }
import ../rules/evidence { Pair }

const pictures: List<icons.Drawing> = [
  icons.sun,
  icons.moon,
  icons.leaf,
  icons.droplet,
  icons.heart,
  icons.bell,
  icons.fish,
  icons.crown,
]

pub view Badge(of: Int) {
  <span class="disc key-{of}"><Icon name={pictures[of]}/></span>
}

pub view PairBadges(pair: Pair) {
  <span class="discs"><Badge of={pair.first}/><Badge of={pair.second}/></span>
}
