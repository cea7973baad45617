import icons { Icon }
import ../rules/pianos { Piano }
import ../rules/progress { Medal }
import ../state/saved

table picture(medal: Medal) -> icons.Drawing {
  :in_tune => icons.music
  :on_par  => icons.flag
  :by_ear  => icons.ear
}

// The medals that have ever been won at a piano.
pub view MedalDots(piano: Piano) {
  live won = Medal.all.filter(medal => saved.progress.has_won(piano, medal))
  live names = if @won.is_empty() { "none" } else { @won.map(medal => "{medal.title}").join(", ") }

  <span class="dots" role="img" aria-label="Medals: {@names}">
    for medal in Medal.all { <span class="dot" class.won={@won.has(medal)}></span> }
  </span>
}

// Each medal with its rule. With `won`, it also says which were won.
pub view MedalList(won: List<Medal>?) {
  <ul>
    for medal in Medal.all {
      is_won = won?.has(medal) else true
      <li class.missed={not is_won}>
        <span class="medal" class.won={is_won}><Icon name={picture(medal)}/></span>
        <span>
          <strong>{medal.title}</strong>
          if not is_won { <span class="sr-only">", not won"</span> }
          <small>{medal.rule}</small>
        </span>
      </li>
    }
  </ul>
}
