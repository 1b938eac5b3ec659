time=2027-01-05T11:09:12.003Z level=info goroutine=6 msg="test starts" name=TestThumbnails
time=2027-01-05T11:09:12.006Z level=debug goroutine=6 msg="created" dir=/tmp/thumbs7730154
time=2027-01-05T11:09:12.008Z level=debug goroutine=10 msg="loaded" file=/etc/thumbs/sizes.toml
time=2027-01-05T11:09:12.011Z level=info goroutine=6 msg="upload accepted" upload_id=52ae08c7
time=2027-01-05T11:09:12.013Z level=debug goroutine=9 msg="loaded" file=/etc/thumbs/sizes.toml
time=2027-01-05T11:09:12.016Z level=info goroutine=6 msg="upload accepted" upload_id=e4d9617b
time=2027-01-05T11:09:12.020Z level=debug goroutine=34 msg="receiving the landscape" upload_id=e4d9617b
time=2027-01-05T11:09:12.021Z level=debug goroutine=35 msg="receiving the portrait" upload_id=52ae08c7
time=2027-01-05T11:09:12.023Z level=debug goroutine=34 msg="acquired" mutex=0xc0000a21f0
time=2027-01-05T11:09:12.026Z level=debug goroutine=6 msg="waiting for thumbnails"
time=2027-01-05T11:09:12.028Z level=debug goroutine=34 msg="insert" table=uploads upload_id=e4d9617b
time=2027-01-05T11:09:12.029Z level=debug goroutine=34 msg="released" mutex=0xc0000a21f0
time=2027-01-05T11:09:12.032Z level=debug goroutine=35 msg="acquired" mutex=0xc0000a21f0
time=2027-01-05T11:09:12.032Z level=debug goroutine=34 msg="created" file=/tmp/thumbs7730154/e4d9617b.png
time=2027-01-05T11:09:12.035Z level=debug goroutine=35 msg="insert" table=uploads upload_id=52ae08c7
time=2027-01-05T11:09:12.039Z level=info goroutine=34 msg="announced the landscape" upload_id=e4d9617b
time=2027-01-05T11:09:12.041Z level=debug goroutine=35 msg="released" mutex=0xc0000a21f0
time=2027-01-05T11:09:12.042Z level=debug goroutine=10 msg="picked up the landscape" upload_id=e4d9617b
time=2027-01-05T11:09:12.043Z level=debug goroutine=35 msg="created" file=/tmp/thumbs7730154/52ae08c7.png
time=2027-01-05T11:09:12.045Z level=debug goroutine=10 msg="read" file=/tmp/thumbs7730154/e4d9617b.png bytes=65536
time=2027-01-05T11:09:12.049Z level=info goroutine=35 msg="announced the portrait" upload_id=52ae08c7
time=2027-01-05T11:09:12.053Z level=debug goroutine=34 msg="flushed" file=/tmp/thumbs7730154/e4d9617b.png bytes=91740
time=2027-01-05T11:09:12.055Z level=debug goroutine=35 msg="flushed" file=/tmp/thumbs7730154/52ae08c7.png bytes=48211
time=2027-01-05T11:09:12.058Z level=error goroutine=10 msg="unexpected end of image" file=/tmp/thumbs7730154/e4d9617b.png
time=2027-01-05T11:09:12.061Z level=debug goroutine=9 msg="picked up the portrait" upload_id=52ae08c7
time=2027-01-05T11:09:12.063Z level=info goroutine=34 msg="the landscape is in" took=8ms
time=2027-01-05T11:09:12.068Z level=debug goroutine=9 msg="read" file=/tmp/thumbs7730154/52ae08c7.png bytes=48211
time=2027-01-05T11:09:12.071Z level=info goroutine=35 msg="the portrait is in" took=38ms
time=2027-01-05T11:09:12.073Z level=debug goroutine=9 msg="resized the portrait" took=36ms
time=2027-01-05T11:09:12.077Z level=info goroutine=9 msg="wrote" file=/tmp/thumbs7730154/52ae08c7-small.png
time=2027-01-05T11:09:12.080Z level=error goroutine=6 msg="test failed" want=2 got=1 took=23ms
