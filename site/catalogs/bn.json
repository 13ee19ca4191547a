{
  "deps/extra/zoomable/buttons.Say.zoom_in: Zoom in": "বড় করুন",
  "deps/extra/zoomable/buttons.Say.zoom_out: Zoom out": "ছোট করুন",
  "deps/extra/zoomable/buttons.Say.zoom_fit: Show all": "সব দেখান",
  "site/src/words.Say.river: River": "নদী",
  "site/src/words.Say.closures: Closures": "নিষেধাজ্ঞা",
  "site/src/words.Say.sign_out: Sign out": "সাইন আউট",
  "site/src/words.Say.your_account: Your account": "আপনার অ্যাকাউন্ট",
  "site/src/words.Say.map: Diagram of the river": "নদীর নকশা",
  "site/src/words.Say.no_river: The officers haven't drawn the river yet.": "কর্মকর্তারা এখনো নদীর নকশা আঁকেননি।",
  "site/src/words.Say.the_river: The river": "নদী",
  "site/src/words.Say.day: Day": "দিন",
  "site/src/words.Say.today: Today": "আজ",
  "site/src/words.Say.day_before: The day before": "আগের দিন",
  "site/src/words.Say.day_after: The day after": "পরের দিন",
  "site/src/words.Say.open: Open": "খোলা",
  "site/src/words.Say.closed: Closed": "বন্ধ",
  "site/src/words.Say.all_open: The whole river is open": "পুরো নদী খোলা",
  "site/src/words.Say.some_closed: {closed, number} of {all, number} stretches closed": "{all, number}টি অংশের মধ্যে {closed, number}টি বন্ধ",
  "site/src/words.Say.closures_that_day: Closures on this day": "এই দিনের নিষেধাজ্ঞা",
  "site/src/words.Say.one_stretch: {name} only": "শুধু {name}",
  "site/src/words.Say.upstream: {name} and everything upstream": "{name} ও তার উজানের সব অংশ",
  "site/src/words.Say.day_count: {days, plural, one {# day} other {# days}}": "{days, number} দিন",
  "site/src/words.Say.closures_intro: Nobody may fish a stretch while it's closed.": "কোনো অংশ বন্ধ থাকলে সেখানে কেউ মাছ ধরতে পারবেন না।",
  "site/src/words.Say.no_closures: No closures have been declared.": "কোনো নিষেধাজ্ঞা ঘোষণা করা হয়নি।",
  "site/src/words.Say.current: In force today": "আজ চলছে",
  "site/src/words.Say.coming: Coming": "সামনে আসছে",
  "site/src/words.Say.past: Ended": "শেষ হয়েছে",
  "site/src/words.Say.your_waters: Your waters": "আপনার মাছ ধরার এলাকা",
  "site/src/words.Say.your_permits: Your permits": "আপনার অনুমতিপত্র",
  "site/src/words.Say.not_on_roll: To see your own waters and rice, ask an officer to link your account to your name on the roll.": "নিজের এলাকা ও চাল দেখতে, কোনো কর্মকর্তাকে বলুন আপনার অ্যাকাউন্টটি জেলে তালিকায় আপনার নামের সঙ্গে যুক্ত করে দিতে।",
  "site/src/words.Say.no_permit: No permit": "অনুমতি নেই",
  "site/src/words.Say.waters_open: All waters open": "সব এলাকা খোলা",
  "site/src/words.Say.waters_partly_closed: Some waters closed": "কিছু এলাকা বন্ধ",
  "site/src/words.Say.waters_closed: Nowhere to fish": "কোথাও মাছ ধরা যাবে না",
  "site/src/words.Say.no_permit_that_day: No permit for this day": "এই দিনের অনুমতিপত্র নেই",
  "site/src/words.Say.open_stretches: Open: {names}": "খোলা: {names}",
  "site/src/words.Say.closed_stretches: Closed: {names}": "বন্ধ: {names}",
  "site/src/words.Say.next_open_day: Next day to fish: {day}": "মাছ ধরার পরবর্তী দিন: {day}",
  "site/src/words.Say.next_two_weeks: Two weeks from this day": "এই দিন থেকে দুই সপ্তাহ",
  "site/src/words.Say.kg: {kg, number} kg": "{kg, number} কেজি",
  "site/src/words.Say.your_rice: Your rice": "আপনার চাল",
  "site/src/words.Say.rice_intro: Relief rice is shared by the days on which all of a fisher's stretches were closed.": "একজন জেলের সব এলাকা যত দিন বন্ধ ছিল, সেই অনুপাতে ত্রাণের চাল ভাগ করা হয়।",
  "site/src/words.Say.no_seasons: The officers haven't announced any relief rice yet.": "কর্মকর্তারা এখনো ত্রাণের চাল ঘোষণা করেননি।",
  "site/src/words.Say.days_lost: {days, plural, =0 {No days lost} one {# day lost} other {# days lost}}": "{days, plural, =0 {কোনো দিন নষ্ট হয়নি} other {# দিন মাছ ধরা বন্ধ}}",
  "site/src/words.Say.days_to_come: {days, number} of them still to come": "এর মধ্যে {days, number} দিন এখনো বাকি",
  "site/src/words.Say.estimate: An estimate, until the officers make it final": "আনুমানিক হিসাব, কর্মকর্তারা এখনো চূড়ান্ত করেননি",
  "site/src/words.Say.ready: Ready to collect": "চাল নিতে পারেন",
  "site/src/words.Say.collected: Collected on {day}": "{day} তারিখে নেওয়া হয়েছে",
  "site/src/words.Say.share: Share": "ভাগের চাল",
  "site/src/words.Say.advance_on: Advance on {day}": "{day} তারিখের অগ্রিম",
  "site/src/words.Say.balance: Balance": "বাকি পাওনা",
  "site/src/words.Say.may_have_now: May have now": "এখন নিতে পারেন",
  "site/src/words.Say.short: The advances and balance come to {kg, number} kg less than the share. Others were advanced more than their shares turned out to be, and rice is never asked back.": "অগ্রিম ও বাকি পাওনা মিলিয়ে ভাগের চেয়ে {kg, number} কেজি কম হচ্ছে। অন্যরা যে অগ্রিম পেয়েছেন, পরের হিসাবে তা তাঁদের ভাগের চেয়ে বেশি হয়ে গেছে, আর দেওয়া চাল কখনো ফেরত চাওয়া হয় না।",
  "site/src/words.Say.welcome_title: Know your waters": "নিজের নদীকে জানুন",
  "site/src/words.Say.welcome_text: See where you may fish on any day, and the relief rice that's due for the days you lost.": "কোন দিন কোথায় মাছ ধরতে পারবেন, আর বন্ধের দিনগুলোর জন্য কত চাল পাবেন, দেখে নিন।",
  "site/src/words.Say.email: Email": "ইমেইল",
  "site/src/words.Say.password: Password": "পাসওয়ার্ড",
  "site/src/words.Say.name: Name": "নাম",
  "site/src/words.Say.code: Code": "কোড",
  "site/src/words.Say.sign_in: Sign in": "সাইন ইন",
  "site/src/words.Say.forgot_password: Forgot your password?": "পাসওয়ার্ড ভুলে গেছেন?",
  "site/src/words.Say.back: Back": "ফিরে যান",
  "site/src/words.Say.create_account: Create an account": "অ্যাকাউন্ট খুলুন",
  "site/src/words.Say.code_sent: We've emailed you a code.": "আপনার ইমেইলে একটি কোড পাঠানো হয়েছে।",
  "site/src/words.Say.join: Join": "যোগ দিন",
  "site/src/words.Say.sign_in_again: Sign in again": "আবার সাইন ইন করুন",
  "site/src/words.Say.session_ended: Your session has ended.": "আপনার সেশনের মেয়াদ শেষ হয়েছে।",
  "site/src/words.Say.continue_as_visitor: Continue as a visitor": "সাইন ইন না করে চালিয়ে যান",
  "site/src/words.Say.current_password: Current password": "বর্তমান পাসওয়ার্ড",
  "site/src/words.Say.new_password: New password": "নতুন পাসওয়ার্ড",
  "site/src/words.Say.change_password: Change password": "পাসওয়ার্ড বদলান",
  "site/src/words.Say.password_changed: Your password has been changed.": "আপনার পাসওয়ার্ড বদলানো হয়েছে।",
  "site/src/words.Say.send_link: Send a link": "লিংক পাঠান",
  "site/src/words.Say.link_sent: If that address has an account, a link is on its way. We send at most one every ten minutes. If your invitation has expired, ask to be invited again.": "এই ঠিকানায় অ্যাকাউন্ট থাকলে একটি লিংক পাঠানো হচ্ছে। প্রতি দশ মিনিটে সর্বোচ্চ একটি পাঠানো হয়। আমন্ত্রণের মেয়াদ শেষ হয়ে থাকলে আবার আমন্ত্রণ চান।",
  "site/src/words.Say.choose_password: Choose a password": "একটি পাসওয়ার্ড বেছে নিন",
  "site/src/words.Say.password_set: Your password has been set.": "আপনার পাসওয়ার্ড ঠিক করা হয়েছে।",
  "site/src/words.Say.sign_in_with_it: Sign in with it": "এটি দিয়ে সাইন ইন করুন",
  "site/src/words.Say.set_password: Set password": "পাসওয়ার্ড ঠিক করুন",
  "site/src/words.Say.new_link: Get a new link": "নতুন লিংক নিন",
  "site/src/words.Say.app_name: River Permits": "নদীর অনুমতিপত্র",
  "site/src/words.Say.go_to_river: Go to the river": "নদীর পাতায় যান",
  "document: River Permits": "নদীর অনুমতিপত্র",
  "text: Enter a date.": "একটি তারিখ দিন।",
  "text: There's nothing at this address.": "এই ঠিকানায় কিছু নেই।",
  "text: This page couldn't be brought up to date. It will keep trying.": "পাতাটি হালনাগাদ করা যায়নি। চেষ্টা চলছে।",
  "text: This page is out of date. Please reload it.": "পাতাটি পুরোনো হয়ে গেছে। আবার লোড করুন।",
  "text: The server didn't answer. Please try again.": "সার্ভার সাড়া দেয়নি। আবার চেষ্টা করুন।",
  "text: Dismiss": "সরিয়ে দিন",
  "text: This is required.": "এটি পূরণ করতে হবে।",
  "text: Please sign in.": "সাইন ইন করুন।",
  "text: Something went wrong.": "কিছু একটা সমস্যা হয়েছে।",
  "text: The server can't be reached. Please try again.": "সার্ভারের সঙ্গে সংযোগ হচ্ছে না। আবার চেষ্টা করুন।",
  "text: This page did not load fully.": "পাতাটি পুরোপুরি লোড হয়নি।",
  "text: Reload": "আবার লোড করুন",
  "text: Enter a name of up to 100 characters.": "সর্বোচ্চ ১০০ অক্ষরের একটি নাম দিন।",
  "text: That account has been disabled.": "এই অ্যাকাউন্টটি বন্ধ করে দেওয়া হয়েছে।",
  "text: That code is wrong or has expired.": "কোডটি ভুল, অথবা এর মেয়াদ শেষ।",
  "text: That email address already has an account. If it's yours, sign in.": "এই ইমেইলে আগেই অ্যাকাউন্ট খোলা হয়েছে। এটি আপনার হলে সাইন ইন করুন।",
  "text: That isn't a valid email address.": "ইমেইল ঠিকানাটি সঠিক নয়।",
  "text: That isn't your current password.": "এটি আপনার বর্তমান পাসওয়ার্ড নয়।",
  "text: That password is too common.": "এই পাসওয়ার্ডটি খুব সহজে অনুমান করা যায়।",
  "text: The password is too short. It needs at least {count} characters.": "পাসওয়ার্ডটি খুব ছোট। অন্তত {count}টি অক্ষর লাগবে।",
  "text: There have been too many attempts. Try again later.": "অনেকবার চেষ্টা করা হয়েছে। পরে আবার চেষ্টা করুন।",
  "text: This link has been used or has expired.": "লিংকটি আগেই ব্যবহার করা হয়েছে, অথবা এর মেয়াদ শেষ।",
  "text: Those details don't match an account.": "এই তথ্যের সঙ্গে কোনো অ্যাকাউন্ট মিলছে না।",
  "text: You aren't allowed to do that.": "আপনার এটি করার অনুমতি নেই।"
}
