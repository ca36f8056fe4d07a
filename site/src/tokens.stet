// How a good is drawn. The class `good-NAME` sets `--good` to its color.
import icons { Icon }
import ./goods { Good }

table icon_of(good: Good) -> icons.Drawing {
  :shell   => icons.shell
  :ember   => icons.flame
  :frost   => icons.snowflake
  :cog     => icons.settings
  :spore   => icons.bubbles
  :eye     => icons.eye
  :spark   => icons.zap
  :tear    => icons.droplet
  :stone   => icons.gem
  :egg     => icons.egg
  :feather => icons.feather
  :bone    => icons.bone
}

// A token in a line of text. The words beside it have to name the good.
pub view Token(good: Good) {
  <span class="token good-{good.name}"><Icon name={icon_of(good)}/></span>
}

pub view Named(good: Good) {
  <span class="named"><Token good={good}/>{good.many}</span>
}

pub view Counted(good: Good, count: Int) {
  <span class="named"><Token good={good}/>{good.counted(count)}</span>
}

// A token in a picture, centered on the origin.
pub view Disc(good: Good, radius: F64) {
  <g class="disc good-{good.name}" transform="scale({radius / 18.0})">
    <circle r="18"/>
    <Icon name={icon_of(good)} x="-12" y="-12" width="24" height="24"/>
  </g>
}
