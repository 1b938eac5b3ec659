time=2027-01-05T11:03:48.003Z level=info goroutine=7 msg="test starts" name=TestThumbnails
time=2027-01-05T11:03:48.007Z level=debug goroutine=7 msg="created" dir=/tmp/thumbs2841907
time=2027-01-05T11:03:48.009Z level=debug goroutine=18 msg="loaded" file=/etc/thumbs/sizes.toml
time=2027-01-05T11:03:48.010Z level=debug goroutine=19 msg="loaded" file=/etc/thumbs/sizes.toml
time=2027-01-05T11:03:48.014Z level=info goroutine=7 msg="upload accepted" upload_id=9f1c44e2
time=2027-01-05T11:03:48.016Z level=debug goroutine=21 msg="receiving the portrait" upload_id=9f1c44e2
time=2027-01-05T11:03:48.019Z level=info goroutine=7 msg="upload accepted" upload_id=b70d3a15
time=2027-01-05T11:03:48.020Z level=debug goroutine=21 msg="acquired" mutex=0xc000114a08
time=2027-01-05T11:03:48.023Z level=debug goroutine=22 msg="receiving the landscape" upload_id=b70d3a15
time=2027-01-05T11:03:48.025Z level=debug goroutine=21 msg="insert" table=uploads upload_id=9f1c44e2
time=2027-01-05T11:03:48.027Z level=debug goroutine=21 msg="released" mutex=0xc000114a08
time=2027-01-05T11:03:48.031Z level=debug goroutine=7 msg="waiting for thumbnails"
time=2027-01-05T11:03:48.031Z level=debug goroutine=22 msg="acquired" mutex=0xc000114a08
time=2027-01-05T11:03:48.032Z level=debug goroutine=21 msg="created" file=/tmp/thumbs2841907/9f1c44e2.png
time=2027-01-05T11:03:48.033Z level=debug goroutine=22 msg="insert" table=uploads upload_id=b70d3a15
time=2027-01-05T11:03:48.037Z level=info goroutine=21 msg="announced the portrait" upload_id=9f1c44e2
time=2027-01-05T11:03:48.038Z level=debug goroutine=22 msg="released" mutex=0xc000114a08
time=2027-01-05T11:03:48.041Z level=debug goroutine=21 msg="flushed" file=/tmp/thumbs2841907/9f1c44e2.png bytes=48211
time=2027-01-05T11:03:48.043Z level=debug goroutine=18 msg="picked up the portrait" upload_id=9f1c44e2
time=2027-01-05T11:03:48.044Z level=debug goroutine=22 msg="created" file=/tmp/thumbs2841907/b70d3a15.png
time=2027-01-05T11:03:48.048Z level=info goroutine=21 msg="the portrait is in" took=46ms
time=2027-01-05T11:03:48.049Z level=debug goroutine=18 msg="read" file=/tmp/thumbs2841907/9f1c44e2.png bytes=48211
time=2027-01-05T11:03:48.052Z level=info goroutine=22 msg="announced the landscape" upload_id=b70d3a15
time=2027-01-05T11:03:48.054Z level=debug goroutine=22 msg="flushed" file=/tmp/thumbs2841907/b70d3a15.png bytes=91740
time=2027-01-05T11:03:48.057Z level=debug goroutine=18 msg="resized the portrait" took=30ms
time=2027-01-05T11:03:48.061Z level=debug goroutine=19 msg="picked up the landscape" upload_id=b70d3a15
time=2027-01-05T11:03:48.063Z level=info goroutine=22 msg="the landscape is in" took=24ms
time=2027-01-05T11:03:48.065Z level=debug goroutine=19 msg="read" file=/tmp/thumbs2841907/b70d3a15.png bytes=91740
time=2027-01-05T11:03:48.068Z level=info goroutine=18 msg="wrote" file=/tmp/thumbs2841907/9f1c44e2-small.png
time=2027-01-05T11:03:48.069Z level=debug goroutine=19 msg="resized the landscape" took=15ms
time=2027-01-05T11:03:48.071Z level=info goroutine=19 msg="wrote" file=/tmp/thumbs2841907/b70d3a15-small.png
time=2027-01-05T11:03:48.073Z level=info goroutine=7 msg="thumbnails ready" count=2
time=2027-01-05T11:03:48.076Z level=info goroutine=7 msg="test passed" took=21ms
