// The form and the charts show a reason with the same icon.
import icons { Drawing }
import ../../share/questions { Reason }

pub table icon_for(reason: Reason) -> Drawing {
  :pay         => icons.wallet
  :growth      => icons.sprout
  :manager     => icons.user_round
  :workload    => icons.gauge
  :flexibility => icons.clock
  :recognition => icons.award
  :culture     => icons.users_round
  :direction   => icons.compass
  :work        => icons.briefcase
  :offer       => icons.door_open
  :personal    => icons.house
  :other       => icons.ellipsis
}
