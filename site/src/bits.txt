joker | young | told the one about the sprout who crossed the road | Why did the sprout cross the road?
joker | young | hung a spoon from one nostril | Look! No hands!
joker | young | put two breadsticks in and became a walrus | I am a walrus.
joker | older | made eleven puns about soup | Souper. Simply souper.
joker | older | did the doctor's voice, with the cough | Now then, what seems to be the trouble?
joker | older | conducted an interview with the salt cellar | And how long have you been salt?
joker | job | read the crackers in a newsreader's voice | And finally: knock, knock.
joker | job | read out the cracker jokes | What's orange and sounds like a parrot?
joker | job | improved the cracker jokes on the spot | This one's dreadful. I'll fix it.
joker | story | told a very long story with a terrible punchline | …and that's why it was a duck!
scholar | young | named every dinosaur, in order of size | And then there's the diplodocus.
scholar | young | spelled “minestrone” without being asked | M, I, N, E…
scholar | young | counted the peas and announced the result | There are forty-one.
scholar | older | explained where the fork was invented | Actually, it's Byzantine.
scholar | older | cited the encyclopedia by volume and page | Volume nine. I'll wait.
scholar | older | gave the Latin for everything in the soup | Daucus carota, naturally.
scholar | job | disqualified the whole table from the quiz | I did say no conferring.
scholar | job | set a fiendish quiz | Question one: the capital of Mongolia?
scholar | job | ran a quiz round on rivers | Longest first, please.
scholar | story | told a true story, with dates | It was a Tuesday. No, a Wednesday.
gossip | young | repeated something overheard on the stairs | I'm not supposed to know this.
gossip | young | revealed what was in all the presents | Yours is socks.
gossip | young | reported who had cried at school | And then the teacher cried too.
gossip | older | had news about the people at number nine | You didn't hear it from me.
gossip | older | knew exactly why the postman had been moved | Well. Sit down. You are? Good.
gossip | older | named no names, and then named them | I name no names.
gossip | job | read out a postcard that was meant for next door | “Burn this,” it says.
gossip | job | read out the postcards, and between their lines | “Weather lovely.” Oh, I bet.
gossip | job | noticed that two postcards had the same postmark | Both in Brighton. Fancy that.
gossip | story | told a story that was meant to be a secret | This mustn't leave the room.
artist | young | drew everybody on a napkin | That's you. Those are your ears.
artist | young | painted a horse in soup | It's a horse, obviously.
artist | young | modeled a cat out of bread | Nobody eat the cat.
artist | older | folded the napkins into swans | One more fold and it swims.
artist | older | sketched the whole table on an envelope | Hold still. The light's perfect.
artist | older | rearranged the fruit bowl into a still life | The pear is wrong.
artist | job | lettered the menus in gold | Careful, it's still wet.
artist | job | unveiled a hand-drawn menu for every place | Each one is different.
artist | job | put everyone's portrait on their menu | I've been kind about the chins.
artist | story | told a story in pictures, on the steamed-up window | And this bit is the sea.
helper | young | carried the sprouts in with both hands | I can do it by myself.
helper | young | fetched a cushion for everyone who looked uncomfortable | This one's for your back.
helper | young | crawled under the table for a dropped fork | Found it! And a pea!
helper | older | filled every glass before it was empty | No, no, you stay sitting.
helper | older | fixed the wobbly table leg between mouthfuls | There. Try it now.
helper | older | remembered who couldn't eat what | Yours is the one without onion.
helper | job | carried five plates on one arm | Coming through!
helper | job | passed the plates without spilling a drop | Careful, it's hot.
helper | job | dished up in perfect order, eldest first | Say when.
helper | story | told a story and found everyone a footstool first | Is everybody comfortable?
cook | young | invented a sauce | It's mostly jam.
cook | young | produced a tray of gray biscuits | I made them all myself.
cook | young | guessed the secret in the stuffing | It's apricots, isn't it?
cook | older | brought a dish of perfect roast potatoes | Goose fat. That's all I'm saying.
cook | older | rescued the bread sauce | It only wants nutmeg.
cook | older | turned up with a pie nobody had asked for | Oh, it's just a little something.
cook | job | put something in the gravy and wouldn't say what | You'll never guess.
cook | job | seasoned the gravy with great ceremony | Taste that. Now taste it again.
cook | job | got every last lump out of the gravy | The secret is patience.
cook | story | told a story in which every meal was described | And for breakfast they had…
rebel | young | refused the sprouts on principle | You can't make me.
rebel | young | went on strike under the table | I live here now.
rebel | young | came to dinner in rubber boots | These ARE my good shoes.
rebel | older | took issue with the government, and the gravy | Well, somebody has to say it.
rebel | older | demanded to know why they always had turkey | But who decided? Who?
rebel | older | wore something held together with safety pins | It's supposed to look like this.
rebel | job | opened the debate by putting the turkey on trial | I call my first witness.
rebel | job | opened the debate by disagreeing with everyone | I put it to you that you're all wrong.
rebel | job | proposed a motion to abolish bedtime | All those in favor?
rebel | story | told a story in which the wolf was right | Think of it from the wolf's side.
peacemaker | young | split the last potato into equal shares | Now everybody gets some.
peacemaker | young | told two grown-ups to say sorry | Say sorry. Properly.
peacemaker | young | went round the table offering hugs | You're next.
peacemaker | older | offered a timely change of subject | Hasn't the garden done well?
peacemaker | older | found a way for both sides to be right | I think you're saying the same thing.
peacemaker | older | quietly moved the carving knife out of an argument | Shall I just take that?
peacemaker | job | gave a toast to burying the hatchet | To letting bygones be bygones.
peacemaker | job | gave a toast that left nobody out | To every one of us.
peacemaker | job | toasted each person's best quality | And as for you, your patience.
peacemaker | story | told a story in which everyone made up | And they were friends ever after.
entertainer | young | sang all six verses, standing on a chair | ♪ And a-one more time! ♪
entertainer | young | tap-danced on the linoleum | Watch me! Are you watching?
entertainer | young | put on a puppet show with two socks | Ladies and gentlemen… Mr. Sock!
entertainer | older | did a whole musical, playing every part | ♪ And now, the chorus! ♪
entertainer | older | sang into the soup ladle | ♪ This one's for table one ♪
entertainer | older | waltzed round the room with the hat stand | May I have this dance?
entertainer | job | got the whole chorus out of a piano with no F | ♪ Fa la la … la ♪
entertainer | job | played the piano | ♪ Everybody, join in! ♪
entertainer | job | offered to play any tune on the piano | ♪ Hum it and I'll find it ♪
entertainer | story | told a story and did all the voices | “WHO goes there?” said the giant.
dreamer | young | introduced an invisible friend | You're sitting on Gerald.
dreamer | young | explained how to live on the moon | We'd need quite a long ladder.
dreamer | young | wondered aloud whether puddings mind | Do you think it knows?
dreamer | older | laid out a plan to live in a lighthouse | Just imagine the stairs.
dreamer | older | marveled aloud at the snow | Oh, look. Just look at it.
dreamer | older | recited a poem about the candle | It isn't finished yet.
dreamer | job | held the wishbone and wished for a hot-air balloon | A small one would do.
dreamer | job | pulled the wishbone and wished out loud | I wish it could always be tonight.
dreamer | job | spent the wish on somebody else | I can't say who it's for.
dreamer | story | told a story about a city under the sea | And the streetlamps were jellyfish.
daredevil | young | jumped off the sideboard | Five, four, three…
daredevil | young | ate a whole spoonful of mustard | It doesn't even hurt.
daredevil | young | came down the stairs on a tea tray | Out of the waaay!
daredevil | older | did a handstand on the back of a chair | Somebody hold my pudding.
daredevil | older | pulled the cloth out from under the glasses | I've nearly done this before.
daredevil | older | juggled three of the good plates | Relax. Probably.
daredevil | job | lit the pudding with twice the brandy | Eyebrows grow back.
daredevil | job | set the pudding alight, and very little else | Stand well back!
daredevil | job | carried the burning pudding in at a run | Make way! Make way!
daredevil | story | told a story that ended on a cliff edge | And then the rope began to fray.
magician | young | made a pea disappear | Don't look in my other hand.
magician | young | found a coin behind an ear | What's this doing here?
magician | young | vanished behind the curtain, apart from the shoes | You can't see me.
magician | older | bent a spoon by staring at it | Absolute silence, please.
magician | older | produced a watch from inside an orange | I believe this is yours?
magician | older | tried a spot of mind reading | You're thinking of… seven.
magician | job | lost the queen of hearts and found her in the custard | And is THIS your card?
magician | job | shuffled the cards and turned up four aces | Pick a card. Not that one.
magician | job | dealt a card face down and named it | Turn it over. Slowly.
magician | story | told a ghost story, and the lights went out on cue | And then… there came a knock.
