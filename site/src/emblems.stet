// Each role's picture. Its color is in style.css, under the class "role-" and its name.
import icons { Icon }
import ./roles { Role }

pub table drawing(role: Role) -> icons.Drawing {
  :joker       => icons.laugh
  :scholar     => icons.graduation_cap
  :gossip      => icons.ear
  :artist      => icons.palette
  :helper      => icons.hand_heart
  :cook        => icons.chef_hat
  :rebel       => icons.zap
  :peacemaker  => icons.bird
  :entertainer => icons.music
  :dreamer     => icons.moon_star
  :daredevil   => icons.flame
  :magician    => icons.wand_sparkles
}

// For use inside a picture, where it's centered on the origin.
pub view Emblem(role: Role, size: Int) {
  <g class="emblem" transform="translate({-size / 2} {-size / 2}) scale({F64(size) / 24.0})">
    <Icon name={drawing(role)}/>
  </g>
}

pub view RoleName(role: Role) {
  <span class="role-name role-{role.name}"><Icon name={drawing(role)}/>{role.label}</span>
}
