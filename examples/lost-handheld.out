anna meets ben: in step after 2 messages
ben meets station: in step after 2 messages
anna meets station: station crashed after 1 message
anna meets station: in step after 2 messages
device   standing  log  summary  waiting for
station  active      2        2  ben 2
anna     active      2        2  ben 2
ben      active      2        2  station 2, anna 2

station meets anna: in step after 1 message
device   standing  log  summary  waiting for
station  active      0        2  -
anna     active      0        2  -
ben      retired     2        2  station 2, anna 2

ben meets anna: no sync with a retired device
ben meets station: broken after 2 messages; ben hands over 2 entries and is still retired
ben meets station: in step after 2 messages; ben hands over 0 entries and rejoins from a snapshot
ben meets anna: in step after 2 messages
anna meets station: in step after 1 message
device   standing  log  summary  waiting for
station  active      0        3  -
anna     active      0        3  -
ben      active      0        3  -

ben reports:
fence      north-cutline  cut by elephants  ben, day 2
waterhole  okaukuejo      dry               anna, day 9
disputed: fence old-boma

