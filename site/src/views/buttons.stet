// Buttons that several views have.
import icons { Drawing, Icon }
import ../drum

// Its label is also its tooltip.
pub view IconButton(label: Str, icon: Drawing, ...button) {
  <button type="button" class="ghost icon" aria-label={label} data-tip={label} ...>
    <Icon name={icon}/>
  </button>
}

// `name` is the drum's name for what this plays.
pub view PlayButton(label: Str, name: Str, on.play) {
  is_playing = drum.is_playing(name)

  <IconButton
    class="play"
    label={label}
    icon={if is_playing { icons.square } else { icons.play }}
    aria-pressed={is_playing}
    on.click={on.play()}
  />
}
