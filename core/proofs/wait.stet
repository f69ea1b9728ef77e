part of wait
