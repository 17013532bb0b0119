import icons { Drawing, Icon }

// Its label is also its tooltip.
pub view IconButton(label: Str, icon: Drawing, ...button) {
  <button type="button" class="ghost icon" aria-label={label} data-tip={label} ...>
    <Icon name={icon}/>
  </button>
}
