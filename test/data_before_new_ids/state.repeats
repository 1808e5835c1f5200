ธแกล4ๅึ\ฐๅห
ปเาฏhMQ๕ีÿBฺ(๗๛ั