test spelling_of {
  "h"                => :file
  "../dev/h"         => :file
  "/devices/h"       => :file
  "/dev/shm/h"       => :file
  "/dev/shm/../h"    => :file
  "h/"               => :folder
  "/dev/shm/"        => :folder
  "/dev/null"        => :device
  "/dev/stdout"      => :device
  "/dev/../history"  => :unclear
  "/dev/../dev/null" => :unclear
}
