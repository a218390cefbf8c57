{
  "deps/extra/data_table/data_table.Say.table_search: Search": "بحث",
  "deps/extra/data_table/data_table.Say.table_filter: Filter by {column}": "تصفية حسب {column}",
  "deps/extra/data_table/data_table.Say.table_filter_in_use: Filter by {column} ({count, number})": "تصفية حسب {column} ({count, number})",
  "deps/extra/data_table/data_table.Say.table_yes: Yes": "نعم",
  "deps/extra/data_table/data_table.Say.table_no: No": "لا",
  "deps/extra/data_table/data_table.Say.table_number: {n, number}": "{n, number}",
  "deps/extra/data_table/data_table.Say.table_reset: Reset": "إعادة الضبط",
  "deps/extra/data_table/data_table.Say.table_columns: Columns": "الأعمدة",
  "deps/extra/data_table/data_table.Say.table_resize: Resize {column}": "تغيير عرض {column}",
  "deps/extra/data_table/data_table.Say.table_sort: Sort by": "الترتيب حسب",
  "deps/extra/data_table/data_table.Say.table_unsorted: Default order": "الترتيب الافتراضي",
  "deps/extra/data_table/data_table.Say.table_ascending: {column}, ascending": "{column}، تصاعديًا",
  "deps/extra/data_table/data_table.Say.table_descending: {column}, descending": "{column}، تنازليًا",
  "deps/extra/data_table/data_table.Say.table_sort_rank: {column}, sort {rank, number}": "{column}، الترتيب {rank, number}",
  "deps/extra/data_table/data_table.Say.table_blank: (blank)": "(فارغ)",
  "deps/extra/data_table/data_table.Say.table_loading: Loading…": "جارٍ التحميل…",
  "deps/extra/data_table/data_table.Say.table_no_rows: Nothing here yet": "لا شيء هنا بعد",
  "deps/extra/data_table/data_table.Say.table_no_matches: No results": "لا نتائج",
  "deps/extra/data_table/data_table.Say.table_no_matches_hint: Try other words, or fewer filters.": "جرّب كلمات أخرى.",
  "deps/extra/data_table/data_table.Say.table_clear_filters: Clear filters": "مسح التصفية",
  "deps/extra/data_table/data_table.Say.table_select_row: Select {row}": "تحديد {row}",
  "deps/extra/data_table/data_table.Say.table_select_page: Select all rows shown": "تحديد كل الصفوف المعروضة",
  "deps/extra/data_table/data_table.Say.table_select_all: Select all {total, number}": "تحديد الكل ({total, number})",
  "deps/extra/data_table/data_table.Say.table_selected: {count, number} of {total, number} selected": "حُدّد {count, number} من {total, number}",
  "deps/extra/data_table/data_table.Say.table_clear_selection: Clear selection": "إلغاء التحديد",
  "deps/extra/data_table/data_table.Say.table_showing: {first, number}–{last, number} of {total, number}": "{first, number}–{last, number} من {total, number}",
  "deps/extra/data_table/data_table.Say.table_page_size: Rows per page": "الصفوف في الصفحة",
  "deps/extra/data_table/pagination.Say.pagination_pages: Pages": "الصفحات",
  "deps/extra/data_table/pagination.Say.pagination_page: Page {page, number}": "الصفحة {page, number}",
  "deps/extra/data_table/pagination.Say.pagination_number: {page, number}": "{page, number}",
  "deps/extra/data_table/pagination.Say.pagination_previous: Previous page": "الصفحة السابقة",
  "deps/extra/data_table/pagination.Say.pagination_next: Next page": "الصفحة التالية",
  "site/src/announcement.Say.expected: {end, select, first {The first day} other {The last day}} of Ramadan should be announced on the evening of {day}.": "يُتوقع إعلان {end, select, first {أول أيام رمضان} other {آخر أيام رمضان}} مساء {day}.",
  "site/src/announcement.Say.overdue: {end, select, first {The first day} other {The last day}} of Ramadan should have been announced by now, but hasn't been confirmed here yet.": "حان موعد إعلان {end, select, first {أول أيام رمضان} other {آخر أيام رمضان}}، لكنه لم يُعتمد هنا بعد.",
  "site/src/announcement.Say.eid: Eid al-Fitr on {day}": "عيد الفطر {day}",
  "site/src/announcement.Say.confirm: Confirm {day}": "اعتماد {day}",
  "site/src/announcement.Say.is_it: {end, select, first {Is the first day of Ramadan {day}?} other {Is the last day of Ramadan {day}?}}": "{end, select, first {هل أول أيام رمضان هو {day}؟} other {هل آخر أيام رمضان هو {day}؟}}",
  "site/src/announcement.Say.eid_follows: Eid al-Fitr will be on {day}.": "سيكون عيد الفطر يوم {day}.",
  "site/src/announcement.Say.too_early: Careful: no announcement is expected before the evening of {day}.": "تنبيه: لا يُتوقع أي إعلان قبل مساء {day}.",
  "site/src/announcement.Say.adha_expected: Eid al-Adha should be announced on the evening of {day}.": "يُتوقع إعلان موعد عيد الأضحى مساء {day}.",
  "site/src/announcement.Say.is_it_adha: Is Eid al-Adha on {day}?": "هل عيد الأضحى يوم {day}؟",
  "site/src/hijri_words.Say.ramadan_day: {number} Ramadan": "{number} رمضان",
  "site/src/hijri_words.Say.shawwal_day: {number} Shawwal": "{number} شوال",
  "site/src/answer.Say.all_open: {count, plural, one {The office is open} =2 {Both offices are open} other {All # offices are open}} at these times, whatever is announced.": "{count, plural, one {المكتب مفتوح} two {المكتبان مفتوحان} other {المكاتب كلها (#) مفتوحة}} في هذه الأوقات، أيًّا كان الإعلان.",
  "site/src/answer.Say.no_hours: We have no hours for {offices}, so we can't promise any time.": "لم تُنشر أوقات دوام {offices}، فلا يمكننا تأكيد أي وقت.",
  "site/src/answer.Say.not_covered: This day is outside the years that we cover, so we can't promise any time. They are the Hijri years 1400 to 1600, from {first} to {last}.": "هذا اليوم خارج الأعوام التي نغطيها، فلا يمكننا تأكيد أي وقت. وهي الأعوام الهجرية من 1400 إلى 1600، أي من {first} إلى {last}.",
  "site/src/condition_words.Say.if_begins: If Ramadan begins on {days}": "إذا بدأ رمضان يوم {days}",
  "site/src/condition_words.Say.if_eid: If Eid al-Fitr is on {days}": "إذا كان عيد الفطر يوم {days}",
  "site/src/condition_words.Say.if_runs: If Ramadan runs {months}": "إذا كان رمضان {months}",
  "site/src/condition_words.Say.runs: from {first} to {last}": "من {first} إلى {last}",
  "site/src/answer.Say.next_day: Next day with a certain time: {day}": "أقرب يوم فيه وقت مؤكد: {day}",
  "site/src/hijri_words.Say.dhu_al_hijjah_day: {number} Dhu al-Hijjah": "{number} ذو الحجة",
  "site/src/answer.Say.no_adha: This day is near Eid al-Adha {year}, whose possible days haven't been entered yet. So we can't promise any time.": "هذا اليوم قريب من عيد الأضحى {year}، ولم تُدخل أيامه المحتملة بعد، فلا يمكننا تأكيد أي وقت.",
  "site/src/condition_words.Say.if_adha: If Eid al-Adha is on {days}": "إذا كان عيد الأضحى يوم {days}",
  "site/src/reason_words.Say.closed_for: {office} is closed for {reasons}.": "{office}: مغلق بسبب {reasons}.",
  "site/src/reason_words.Say.may_close_for: {office} may be closed for {reasons}.": "{office}: قد يكون مغلقًا بسبب {reasons}.",
  "site/src/reason_words.Say.by_ministry: {reason} (a ministry closure)": "{reason} (من إغلاقات الوزارة)",
  "site/src/reason_words.Say.by_ministry_for_adha: {reason} (the ministry's Eid al-Adha closure)": "{reason} (إغلاق الوزارة لعيد الأضحى)",
  "site/src/reason_words.Say.of_eve: {reason}, which cancels its hours after midnight": "{reason}، إذ يُلغى دوامه بعد منتصف الليل",
  "site/src/dates_form.Say.left_out: A month of {days} days from {first} would end on {last}, which these dates leave out. Unless that can't happen, include it.": "إذا بدأ الشهر يوم {first} وكان {days} يومًا فسينتهي يوم {last}، وهو ليس ضمن هذه التواريخ. أضفه ما لم يكن مستحيلًا.",
  "site/src/hours_screen.Say.title: Hours of {office}": "أوقات دوام {office}",
  "site/src/ramadan_screen.Say.title: Ramadan {year}": "رمضان {year}",
  "site/src/office_management.Say.remove_editor: Remove {name}": "إزالة {name}",
  "site/src/office_management.Say.ask_to_remove: Remove {office} from the directory?": "هل تريد حذف {office} من الدليل؟",
  "site/src/office_screen.Say.saved_at: These hours were last saved on {when}.": "آخر حفظ لهذه الأوقات: {when}.",
  "site/src/open_line.Say.open_until: Open now, until {when}": "مفتوح الآن، حتى {when}",
  "site/src/open_line.Say.open_until_at_least: Open now, until at least {when}": "مفتوح الآن، حتى {when} على الأقل",
  "site/src/open_line.Say.opens: Closed now. Opens {when}": "مغلق الآن. يفتح {when}",
  "site/src/open_line.Say.opens_by: Closed now. Opens {when}, or maybe sooner": "مغلق الآن. يفتح {when}، وربما قبل ذلك",
  "site/src/open_line.Say.open_if: Not certain. {condition}, it's open now": "غير مؤكد. {condition} فهو مفتوح الآن",
  "site/src/open_line.Say.at: at {time}": "عند {time}",
  "site/src/open_line.Say.day_at: {day} at {time}": "{day} الساعة {time}",
  "site/src/people_screen.Say.invited: An invitation is on its way to {email}.": "الدعوة في طريقها إلى {email}.",
  "site/src/people_screen.Say.make_editor: Make {email} an editor": "تعيين {email} محررًا",
  "site/src/people_screen.Say.make_coordinator: Make {email} a coordinator": "تعيين {email} منسقًا",
  "site/src/people_screen.Say.enable: Enable {email}": "تفعيل {email}",
  "site/src/people_screen.Say.disable: Disable {email}": "تعطيل {email}",
  "site/src/people_screen.Say.withdraw: Withdraw the invitation to {email}": "سحب دعوة {email}",
  "site/src/ramadan_screen.Say.not_entered: The possible dates haven't been entered yet. By calculation, the month begins around {day}.": "لم تُدخل التواريخ المحتملة بعد. يبدأ الشهر حسابيًا في حدود {day}.",
  "site/src/ramadan_screen.Say.month: {first} to {last}": "من {first} إلى {last}",
  "site/src/ramadan_screen.Say.length: {days} days, and Eid al-Fitr on {eid}": "{days} يومًا، وعيد الفطر يوم {eid}",
  "site/src/ramadan_screen.Say.entered: Possible dates entered. First day: {first}. Last day: {last}.": "أُدخلت التواريخ المحتملة. أول يوم: {first}. آخر يوم: {last}.",
  "site/src/ramadan_screen.Say.confirmed: {end, select, first {First day confirmed: {day}.} other {Last day confirmed: {day}.}}": "{end, select, first {اعتُمد أول يوم: {day}.} other {اعتُمد آخر يوم: {day}.}}",
  "site/src/ramadan_screen.Say.taken_back: {end, select, first {The first day's confirmation was taken back.} other {The last day's confirmation was taken back.}}": "{end, select, first {أُلغي اعتماد أول يوم.} other {أُلغي اعتماد آخر يوم.}}",
  "site/src/summary.Say.begins: First day of Ramadan {year}": "أول أيام رمضان {year}",
  "site/src/summary.Say.plan_for: Plan for {day}": "خطّط ليوم {day}",
  "site/src/reminders.Say.enter_ramadan: Visitors can't plan for Ramadan {year} until you enter its possible dates.": "لن يتمكن المراجعون من التخطيط لرمضان {year} حتى تُدخل تواريخه المحتملة.",
  "site/src/reminders.Say.enter_adha: Visitors can't plan around Eid al-Adha {year} until you enter its possible days.": "لن يتمكن المراجعون من التخطيط للأيام القريبة من عيد الأضحى {year} حتى تُدخل أيامه المحتملة.",
  "site/src/summary.Say.adha: Eid al-Adha {year}": "عيد الأضحى {year}",
  "site/src/timeline.Say.add: Add {office} to my visit": "إضافة {office} إلى زيارتي",
  "site/src/timeline.Say.drop: Take {office} off my visit": "إزالة {office} من زيارتي",
  "site/src/timeline.Say.certain: Open {times}": "مفتوح {times}",
  "site/src/timeline.Say.possibly: Possibly {times}": "محتمل {times}",
  "site/src/timetable.Say.from_ramadan: {from} Ramadan to {through} Shawwal": "من {from} رمضان إلى {through} شوال",
  "site/src/timetable.Say.from_eid: {through, plural, =1 {The day of Eid al-Fitr} other {Eid al-Fitr to # Shawwal}}": "{through, plural, =1 {يوم عيد الفطر} other {من يوم عيد الفطر إلى # شوال}}",
  "site/src/timetable.Say.next_day: {times} the next day": "{times} من اليوم التالي",
  "site/src/timetable.Say.closed_from: In {year}, closed from": "في عام {year} يبدأ الإغلاق",
  "site/src/timetable.Say.adha_days: {from} to {through} Dhu al-Hijjah": "من {from} إلى {through} ذي الحجة",
  "site/src/words.Say.short_day: {weekday} {day}": "{weekday} {day}",
  "site/src/adha_screen.Say.title: Eid al-Adha {year}": "عيد الأضحى {year}",
  "site/src/adha_screen.Say.not_entered: The possible days haven't been entered yet. By calculation, Eid al-Adha is around {day}.": "لم تُدخل الأيام المحتملة بعد. يقع عيد الأضحى حسابيًا في حدود {day}.",
  "site/src/adha_screen.Say.entered: Possible days entered: {days}.": "أُدخلت الأيام المحتملة: {days}.",
  "site/src/adha_screen.Say.confirmed: Eid al-Adha confirmed: {day}.": "اعتُمد عيد الأضحى: {day}.",
  "site/src/closure_list.Say.yearly: {days}, every year from {year}": "{days}، كل عام ابتداءً من {year}",
  "site/src/closure_list.Say.around_adha: {days}, every Eid al-Adha": "{days}، في كل عيد أضحى",
  "site/src/closures_screen.Say.exempt: Exempt: {offices}": "يُستثنى: {offices}",
  "site/src/closures_screen.Say.change: Change {reason}": "تعديل {reason}",
  "site/src/closures_screen.Say.remove: Remove {reason}": "إزالة {reason}",
  "site/src/closures_screen.Say.ask_to_remove: Remove {reason} from the ministry's closures?": "هل تريد حذف {reason} من إغلاقات الوزارة؟",
  "document: Office Hours for Ramadan": "أوقات الدوام في رمضان",
  "text: This isn't valid.": "هذه القيمة غير صالحة.",
  "text: Enter a whole number.": "أدخل عددًا صحيحًا.",
  "text: Enter a date.": "أدخل تاريخًا.",
  "text: Enter a time.": "أدخل وقتًا.",
  "text: Choose one of the options.": "اختر أحد الخيارات.",
  "text: Part of this form may not have loaded. Continue anyway?": "ربما لم يُحمّل جزء من هذا النموذج. هل تريد المتابعة؟",
  "text: This form hasn't finished loading. Please try again.": "لم يكتمل تحميل النموذج. حاول مرة أخرى.",
  "text: Keep mine": "إبقاء تعديلي",
  "text: Use theirs": "استخدام تعديلهم",
  "text: This changed while you were editing.": "تغيّر هذا أثناء تحريرك.",
  "text: This page changed before you could answer “{text}”": "تغيّرت الصفحة قبل أن تجيب عن «{text}»",
  "text: Signing out. Please keep this page open while your changes are sent.": "جارٍ تسجيل الخروج. أبقِ الصفحة مفتوحة حتى تُرسل تعديلاتك.",
  "text: You're signed out on this device. Waiting for the server.": "سُجّل خروجك على هذا الجهاز. في انتظار الخادم.",
  "text: There's nothing at this address.": "لا يوجد شيء على هذا العنوان.",
  "text: That wasn't saved, because the server can't be reached. Please try again.": "لم يُحفظ ذلك لتعذّر الوصول إلى الخادم. حاول مرة أخرى.",
  "text: Something wasn't saved, because you were being signed in or out. Please try again.": "لم يُحفظ شيء ما أثناء تسجيل دخولك أو خروجك. حاول مرة أخرى.",
  "text: {reason} An earlier try may have been saved, so please check.": "{reason} ربما حُفظت محاولة سابقة، فتحقق من ذلك.",
  "text: Part of it may have been done, so please check.": "ربما نُفّذ جزء منه، فتحقق من ذلك.",
  "text: That wasn't saved, because this has changed since you opened it. Please check it and try again.": "لم يُحفظ ذلك لأنه تغيّر منذ فتحته. راجعه وحاول مرة أخرى.",
  "text: A change wasn't kept, because its item has been closed, replaced or removed.": "لم يُحفظ أحد التعديلات لأن عنصره أُغلق أو استُبدل أو حُذف.",
  "text: Waiting for the server. Please keep this page open.": "في انتظار الخادم. أبقِ الصفحة مفتوحة.",
  "text: This page couldn't be brought up to date. It will keep trying.": "تعذّر تحديث هذه الصفحة. ستستمر المحاولة.",
  "text: It will keep trying.": "ستستمر المحاولة.",
  "text: That was saved, but this page couldn't be brought up to date. {reason}": "تم الحفظ، لكن تعذّر تحديث الصفحة. {reason}",
  "text: A change made by the previous account may or may not have been saved.": "لا يُعرف هل حُفظ تعديل أجراه الحساب السابق.",
  "text: Your last change may not have been saved before you left. Please check.": "ربما لم يُحفظ آخر تعديل لك قبل مغادرتك. تحقق من ذلك.",
  "text: Your last change wasn't saved before you left.": "لم يُحفظ آخر تعديل لك قبل مغادرتك.",
  "text: There have been too many tries. Please wait a while, and try again.": "المحاولات كثيرة. انتظر قليلًا ثم حاول مرة أخرى.",
  "text: Your earlier try was saved, so this one wasn't sent. Please check.": "حُفظت محاولتك السابقة، فلم تُرسل هذه. تحقق من ذلك.",
  "text: Your earlier try may have been saved, so this one wasn't sent. Please check, and try again if you still need to.": "ربما حُفظت محاولتك السابقة، فلم تُرسل هذه. تحقق ثم أعد المحاولة عند الحاجة.",
  "text: That didn't get through, and wasn't saved. Please try again.": "لم يصل الطلب ولم يُحفظ. حاول مرة أخرى.",
  "text: This page is out of date. Please reload it.": "هذه الصفحة قديمة. أعد تحميلها.",
  "text: That was saved, but this page is out of date. Please reload it.": "تم الحفظ، لكن هذه الصفحة قديمة. أعد تحميلها.",
  "text: That was saved, but the server's reply was lost. Please reload the page.": "تم الحفظ، لكن رد الخادم فُقد. أعد تحميل الصفحة.",
  "text: The server isn't answering, so your change may not have been saved. This page will keep checking.": "الخادم لا يستجيب، وربما لم يُحفظ تعديلك. ستواصل الصفحة التحقق.",
  "text: The change that this page was checking on was saved after all.": "تبيّن أن التعديل الذي كانت الصفحة تتحقق منه قد حُفظ.",
  "text: That was the same as your earlier try, so it's been saved only once.": "هذه المحاولة مطابقة لسابقتها، فحُفظت مرة واحدة.",
  "text: The server refused to sign you out, so you may still be signed in.": "رفض الخادم تسجيل خروجك، فربما لا تزال مسجّل الدخول.",
  "text: Some of what you typed was missed while the form was busy. Please check the form before you send it.": "فات بعض ما كتبته أثناء انشغال النموذج. راجعه قبل إرساله.",
  "text: The form was busy, so it didn't take what you typed: “{text}”": "كان النموذج مشغولًا، فلم يستقبل ما كتبته: «{text}»",
  "text: The form was busy, so your last press didn't count.": "كان النموذج مشغولًا، فلم تُحتسب ضغطتك الأخيرة.",
  "text: That could be two numbers. Write {whole} or {decimal}.": "يحتمل هذا عددين. اكتب {whole} أو {decimal}.",
  "text: This is required.": "هذا الحقل مطلوب.",
  "text: A row": "صف",
  "text: {row} was moved while you were editing.": "نُقل {row} أثناء تحريرك.",
  "text: {row} was removed while you were editing, and you've changed it.": "حُذف {row} أثناء تحريرك، وقد عدّلته أنت.",
  "text: {row} changed while you were editing, and you've removed it.": "تغيّر {row} أثناء تحريرك، وقد حذفته أنت.",
  "text: These changed while you were editing: {rows}.": "تغيّر ما يلي أثناء تحريرك: {rows}.",
  "text: The lists can't be combined. Keep mine undoes all of the other changes to them and to the parts that they're in, named here or not. Use theirs undoes all of yours.": "يتعذّر دمج القائمتين. «إبقاء تعديلي» يلغي كل تعديلات الآخرين عليهما وعلى الأجزاء التي تضمهما، و«استخدام تعديلهم» يلغي كل تعديلاتك.",
  "text: These were put in another order while you were editing.": "تغيّر ترتيب هذه العناصر أثناء تحريرك.",
  "text: This changed to “{text}” while you were editing.": "تغيّر هذا إلى «{text}» أثناء تحريرك.",
  "text: That changed just as you pressed it, so nothing was done. Please check it and press again.": "تغيّر ذلك لحظة ضغطك، فلم يُنفّذ شيء. راجعه واضغط مرة أخرى.",
  "text: Please sign in.": "يُرجى تسجيل الدخول.",
  "text: The server refused that.": "رفض الخادم ذلك.",
  "text: Something went wrong.": "حدث خطأ ما.",
  "text: The server can't be reached. Please try again.": "يتعذّر الوصول إلى الخادم. حاول مرة أخرى.",
  "text: This may or may not have been saved. Please check.": "لا يُعرف هل حُفظ ذلك. تحقق منه.",
  "text: This page did not load fully.": "لم يكتمل تحميل هذه الصفحة.",
  "text: Reload": "إعادة التحميل",
  "text: (what you haven't saved will be lost)": "(سيُفقد ما لم تحفظه)",
  "text: What you had typed here has been put back.": "أُعيد ما كنت قد كتبته هنا.",
  "text: Enter a name of up to 100 characters.": "أدخل اسمًا لا يزيد على 100 حرف.",
  "text: Enter the office's name in at least one language.": "أدخل اسم المكتب بلغة واحدة على الأقل.",
  "text: Keep this to 100 characters.": "يجب ألا يزيد هذا على 100 حرف.",
  "text: An office can have up to 21 rows of hours of each kind, and 100 other closures.": "للمكتب 21 صفًا على الأكثر من كل نوع من الأوقات، و100 إغلاق آخر.",
  "text: Two rows of the ordinary hours overlap on the same day.": "يتداخل صفّان من الدوام المعتاد في اليوم نفسه.",
  "text: Two rows of the Ramadan hours overlap on the same day.": "يتداخل صفّان من دوام رمضان في اليوم نفسه.",
  "text: Each row needs an id of its own.": "يحتاج كل صف إلى معرّف خاص به.",
  "text: Choose at least one day.": "اختر يومًا واحدًا على الأقل.",
  "text: Opening and closing can't be at the same time. For a whole day, enter midnight for both.": "لا يمكن أن يكون الفتح والإغلاق في الوقت نفسه. لليوم كاملًا، أدخل منتصف الليل في الحقلين.",
  "text: Enter a time to the minute.": "أدخل الوقت بالساعة والدقيقة فقط.",
  "text: A closure can't end before it begins.": "لا يمكن أن ينتهي الإغلاق قبل بدايته.",
  "text: The closure from {from} to {through} has already ended. Dates are Gregorian, not Hijri, so check the year.": "الإغلاق من {from} إلى {through} قد انتهى. التواريخ ميلادية لا هجرية، فتحقق من السنة.",
  "text: The closure from {from} to {through} begins before the year 2000. Dates are Gregorian, not Hijri, so check the year.": "الإغلاق من {from} إلى {through} يبدأ قبل عام 2000. التواريخ ميلادية لا هجرية، فتحقق من السنة.",
  "text: Enter a day of Shawwal, from 1 to 15.": "أدخل يومًا من شوال، من 1 إلى 15.",
  "text: Enter a day of Ramadan, from 1 to 30.": "أدخل يومًا من رمضان، من 1 إلى 30.",
  "text: Your account": "حسابك",
  "text: Sign out": "تسجيل الخروج",
  "text: Current password": "كلمة المرور الحالية",
  "text: New password": "كلمة المرور الجديدة",
  "text: Change password": "تغيير كلمة المرور",
  "text: Your password has been changed.": "تم تغيير كلمة المرور.",
  "text: First day": "أول يوم",
  "text: Last day": "آخر يوم",
  "text: Confirmed": "معتمد",
  "text: Not confirmed": "لم يُعتمد بعد",
  "text: Ruled out": "مستبعد",
  "text: 1 Ramadan": "غرة رمضان",
  "text: Confirm": "اعتماد",
  "text: Take back": "إلغاء الاعتماد",
  "text: Take back this confirmation?": "هل تريد إلغاء هذا الاعتماد؟",
  "text: Times that rest on it will stop being certain. The history will show this.": "لن تبقى الأوقات المبنية عليه مؤكدة، وسيظهر ذلك في السجل.",
  "text: Take it back": "نعم، ألغِه",
  "text: Yes, confirm it": "نعم، اعتمده",
  "text: Visitors will be told at once that the times which follow from it are certain.": "ستظهر الأوقات المترتبة عليه مؤكدةً للمراجعين فورًا.",
  "text: Certainly open": "مفتوح بالتأكيد",
  "text: No certain time": "لا يوجد وقت مؤكد",
  "text: No offices have been listed yet.": "لم تُضف أي مكاتب بعد.",
  "text: This day may be in Ramadan or Eid al-Fitr, and that year's possible dates haven't been entered yet. So we can't promise any time.": "قد يقع هذا اليوم في رمضان أو عيد الفطر، ولم تُدخل التواريخ المحتملة لذلك العام بعد، فلا يمكننا تأكيد أي وقت.",
  "text: Choose the offices that you need, to see when they're all open.": "اختر المكاتب التي تحتاجها لترى متى تكون كلها مفتوحة.",
  "text: One of these offices is no longer listed. Remove it to see the times.": "لم يعد أحد هذه المكاتب في الدليل. أزله لترى الأوقات.",
  "text: This day has passed.": "مضى هذا اليوم.",
  "text: The end of Sha'ban": "آخر شعبان",
  "text: Whether you can make this visit depends on the announcement.": "تتوقف هذه الزيارة على إعلان رؤية الهلال.",
  "text: The office is closed on this day.": "المكتب مغلق في هذا اليوم.",
  "text: These offices aren't all open at any one time on this day.": "لا يوجد في هذا اليوم وقت تكون فيه هذه المكاتب كلها مفتوحة.",
  "text: Already over": "انتهى",
  "text: Depends on the announcement": "يتوقف على الإعلان",
  "text: Link copied. It will show the latest times whenever it's opened.": "نُسخ الرابط، وسيعرض أحدث الأوقات كلما فُتح.",
  "text: The link couldn't be copied. Use the address bar instead.": "تعذّر نسخ الرابط. انسخه من شريط العنوان.",
  "text: Copy link": "نسخ الرابط",
  "text: Plan a visit": "خطّط لزيارتك",
  "text: The possible dates have been saved.": "حُفظت التواريخ المحتملة.",
  "text: Possible dates": "التواريخ المحتملة",
  "text: Include every date that could be announced. Visitors are promised the times that hold under all of them.": "أدرج كل تاريخ يمكن أن يُعلن. تُؤكد للمراجعين الأوقات التي تصح معها جميعًا.",
  "text: There's only one first day, so visitors will be promised times as if it were confirmed. Unless no other can be announced, include more.": "لا يوجد إلا تاريخ واحد لأول يوم، فستُؤكَّد الأوقات للمراجعين كأنه معتمد. أضف غيره ما لم يستحل إعلان سواه.",
  "text: Earliest first day": "أقرب تاريخ لأول يوم",
  "text: Latest first day": "أبعد تاريخ لأول يوم",
  "text: Earliest last day": "أقرب تاريخ لآخر يوم",
  "text: Latest last day": "أبعد تاريخ لآخر يوم",
  "text: Save the dates": "حفظ التواريخ",
  "text: Cancel": "إلغاء",
  "text: Change the possible dates": "تعديل التواريخ المحتملة",
  "text: Office": "المكتب",
  "text: Ordinary hours": "الدوام المعتاد",
  "text: Ramadan hours": "دوام رمضان",
  "text: Eid al-Fitr closure": "إجازة عيد الفطر",
  "text: Offices": "المكاتب",
  "text: Each office keeps its own hours, and the ministry's closures apply as well. All times are Riyadh's.": "يحدّث كل مكتب أوقات دوامه، وتسري معها إغلاقات الوزارة. جميع الأوقات بتوقيت الرياض.",
  "text: Add an office": "إضافة مكتب",
  "text: Load a sample ministry": "تحميل وزارة تجريبية",
  "text: Load a sample ministry?": "هل تريد تحميل وزارة تجريبية؟",
  "text: Its offices and their hours are made up, and the public will see them as if they were real.": "مكاتبها وأوقاتها وهمية، وسيراها الجمهور كأنها حقيقية.",
  "text: Load the sample": "تحميل الوزارة التجريبية",
  "text: Your offices": "مكاتبك",
  "text: The coordinator hasn't given you an office yet.": "لم يُسند إليك المنسق مكتبًا بعد.",
  "text: Not published": "لم تُنشر",
  "text: Change the hours": "تعديل الأوقات",
  "text: Search the offices": "ابحث في المكاتب",
  "text: Remove this row": "حذف هذا الصف",
  "text: The hours have been saved.": "حُفظت الأوقات.",
  "text: Nothing is published yet. These are the usual government hours, to start from.": "لم يُنشر شيء بعد. هذه أوقات الدوام الحكومي المعتادة لتبدأ منها.",
  "text: Other closures": "إغلاقات أخرى",
  "text: Save the hours": "حفظ الأوقات",
  "text: Reason": "السبب",
  "text: From": "من",
  "text: Through": "حتى نهاية",
  "text: Add a closure": "إضافة إغلاق",
  "text: For dates on which just this office closes, such as for a move.": "للتواريخ التي يغلق فيها هذا المكتب وحده، كأيام الانتقال.",
  "text: Visitors see your changes as soon as you save them.": "يرى المراجعون تعديلاتك فور حفظها.",
  "text: Only this office's editors can change its hours.": "لا يعدّل أوقات هذا المكتب إلا محرروه.",
  "text: Closed on every day.": "مغلق في جميع الأيام.",
  "text: Days": "الأيام",
  "text: Opens": "يفتح",
  "text: Closes": "يغلق",
  "text: Add hours": "إضافة فترة",
  "text: Use another row for different days, or for after a break. To stay open past midnight, close earlier than you open.": "استخدم صفًا آخر لأيام مختلفة أو لما بعد الاستراحة. للدوام بعد منتصف الليل، اجعل وقت الإغلاق أبكر من وقت الفتح.",
  "text: This row ends the next day.": "ينتهي هذا الدوام في اليوم التالي.",
  "text: The office closes for Eid al-Fitr": "يغلق المكتب في عيد الفطر",
  "text: From this day of Ramadan": "من هذا اليوم من رمضان",
  "text: Through this day of Shawwal": "حتى نهاية هذا اليوم من شوال",
  "text: Leave the first blank to close from the day of Eid al-Fitr, which is 1 Shawwal.": "اترك الحقل الأول فارغًا ليبدأ الإغلاق يوم عيد الفطر، وهو غرة شوال.",
  "text: Office Hours": "أوقات الدوام",
  "text: Ramadan dates": "تواريخ رمضان",
  "text: People": "الموظفون",
  "text: Staff sign-in": "دخول الموظفين",
  "text: Office Hours for Ramadan": "أوقات الدوام في رمضان",
  "text: Sign in again": "سجّل الدخول مجددًا",
  "text: Ramadan may begin": "قد يبدأ رمضان",
  "text: Ramadan begins": "بداية رمضان",
  "text: May be Eid al-Fitr": "قد يكون عيد الفطر",
  "text: Eid al-Fitr": "عيد الفطر",
  "text: Certain": "مؤكد",
  "text: Partly certain": "مؤكد جزئيًا",
  "text: Depends": "محتمل",
  "text: No times": "لا أوقات",
  "text: Not known yet": "غير معروف بعد",
  "text: Previous month": "الشهر السابق",
  "text: Next month": "الشهر التالي",
  "text: Editors": "المحررون",
  "text: Listing": "بيانات المكتب",
  "text: Change name or location": "تعديل الاسم أو الموقع",
  "text: Remove this office": "حذف هذا المكتب",
  "text: Nobody can change this office's hours until it has an editor.": "لا يمكن تعديل أوقات هذا المكتب حتى يُعيّن له محرر.",
  "text: Disabled": "معطّل",
  "text: Remove": "إزالة",
  "text: New editor": "محرر جديد",
  "text: Choose a person": "اختر موظفًا",
  "text: Add editor": "إضافة محرر",
  "text: Invite someone": "دعوة موظف",
  "text: Save": "حفظ",
  "text: Name in Arabic": "الاسم بالعربية",
  "text: Name in English": "الاسم بالإنجليزية",
  "text: Location in Arabic": "الموقع بالعربية",
  "text: Location in English": "الموقع بالإنجليزية",
  "text: Add": "إضافة",
  "text: Its hours will be deleted too. This can't be undone.": "ستُحذف أوقات دوامه أيضًا، ولا يمكن التراجع عن ذلك.",
  "text: Remove it": "نعم، احذفه",
  "text: Plan a visit here": "خطّط لزيارة هذا المكتب",
  "text: This office hasn't published its hours yet.": "لم ينشر هذا المكتب أوقات دوامه بعد.",
  "text: Editors keep their own offices' hours. Coordinators confirm Ramadan's dates.": "يحدّث المحررون أوقات مكاتبهم، ويعتمد المنسقون تواريخ رمضان.",
  "text: Make coordinator": "تعيين منسقًا",
  "text: Make editor": "تعيين محررًا",
  "text: Withdraw": "سحب الدعوة",
  "text: Enable": "تفعيل",
  "text: Disable": "تعطيل",
  "text: Invited": "مدعو",
  "text: No office yet. Add them as an editor on an office's page.": "لا مكتب له بعد. أضفه محررًا من صفحة المكتب.",
  "text: Their name": "الاسم",
  "text: Their email": "البريد الإلكتروني",
  "text: Their role": "الدور",
  "text: A coordinator can demote or disable any other, including you.": "يستطيع أي منسق تغيير دور منسق آخر أو تعطيله، وهذا يشملك.",
  "text: Invite": "إرسال الدعوة",
  "text: Editor": "محرر",
  "text: Coordinator": "منسق",
  "text: When can I visit?": "متى يمكنني المراجعة؟",
  "text: Choose a date and the offices that you need, and see which times hold however the moon is announced. All times are Riyadh's.": "اختر التاريخ والمكاتب التي تحتاجها، وتعرّف على الأوقات الثابتة أيًّا كان إعلان الهلال. جميع الأوقات بتوقيت الرياض.",
  "text: Date": "التاريخ",
  "text: Offices to see": "المكاتب المطلوبة",
  "text: Search by name": "ابحث بالاسم",
  "text: Other years": "أعوام أخرى",
  "text: The month as announced": "الشهر كما أُعلن",
  "text: How the month could still turn out": "الاحتمالات المتبقية للشهر",
  "text: The month begins and ends when the new moon is announced.": "يبدأ الشهر وينتهي بإعلان رؤية الهلال.",
  "text: History": "السجل",
  "text: Go to the dates": "انتقل إلى التواريخ",
  "text: Forgot your password?": "نسيت كلمة المرور؟",
  "text: Email": "البريد الإلكتروني",
  "text: Send a link": "إرسال رابط",
  "text: If that address has an account, a link is on its way. We send at most one every ten minutes. If your invitation has expired, ask to be invited again.": "إن كان لهذا العنوان حساب فالرابط في طريقه إليه. نرسل رابطًا واحدًا كل عشر دقائق على الأكثر. إن انتهت صلاحية دعوتك فاطلب دعوة جديدة.",
  "text: Back": "رجوع",
  "text: Choose a password": "اختر كلمة مرور",
  "text: Your password has been set.": "تم تعيين كلمة المرور.",
  "text: Sign in with it": "سجّل الدخول بها",
  "text: Password": "كلمة المرور",
  "text: Set password": "تعيين كلمة المرور",
  "text: Get a new link": "طلب رابط جديد",
  "text: Your session has ended.": "انتهت جلستك.",
  "text: Continue as a visitor": "المتابعة بصفة مراجع",
  "text: For office editors and the coordinator. Visitors need no account.": "لمحرري المكاتب والمنسق. لا يحتاج المراجعون إلى حساب.",
  "text: Sign in": "تسجيل الدخول",
  "text: No hours published": "لم تُنشر الأوقات",
  "text: Holiday": "إجازة",
  "text: Your visit": "زيارتك",
  "text: All together": "كلها معًا",
  "text: Offices on this day": "المكاتب في هذا اليوم",
  "text: Other offices": "مكاتب أخرى",
  "text: Closed": "مغلق",
  "text: No longer listed": "لم يعد في الدليل",
  "text: Open now": "مفتوح الآن",
  "text: Closed now": "مغلق الآن",
  "text: Closed now. We can't say yet when it opens": "مغلق الآن. لا يمكننا تأكيد موعد فتحه بعد",
  "text: We can't say if it's open now, since this page is out of date": "لا يمكننا تأكيد أنه مفتوح الآن، لأن هذه الصفحة غير محدّثة",
  "text: We can't say if it's open now, since some dates are missing": "لا يمكننا تأكيد أنه مفتوح الآن، لأن بعض التواريخ لم تُدخل",
  "text: midnight": "منتصف الليل",
  "text: Eid al-Adha has to be within 3 days of the calculated day. Check the month and the year.": "يجب ألا يبعد عيد الأضحى أكثر من 3 أيام عن التاريخ الحسابي. تحقق من الشهر والسنة.",
  "text: Eid al-Adha should have been announced by now, but hasn't been confirmed here yet.": "حان موعد إعلان عيد الأضحى، لكنه لم يُعتمد هنا بعد.",
  "text: The day of Eid al-Adha": "يوم عيد الأضحى",
  "text: 10 Dhu al-Hijjah": "10 ذو الحجة",
  "text: Earliest day": "أقرب يوم",
  "text: Latest day": "أبعد يوم",
  "text: There's only one day, so visitors will be promised times as if it were confirmed. Unless no other can be announced, include more.": "لا يوجد إلا يوم واحد، فستُؤكَّد الأوقات للمراجعين كأنه معتمد. أضف غيره ما لم يستحل إعلان سواه.",
  "text: Its day is known once the new moon of Dhu al-Hijjah is announced.": "يُعرف يومه عند إعلان رؤية هلال ذي الحجة.",
  "text: The confirmation was taken back.": "أُلغي الاعتماد.",
  "text: Eid al-Adha": "عيد الأضحى",
  "text: Go to Eid al-Adha": "انتقل إلى عيد الأضحى",
  "text: The end of Dhu al-Qa'dah": "آخر ذي القعدة",
  "text: Eid al-Adha closure": "إجازة عيد الأضحى",
  "text: Enter a day of Dhu al-Hijjah, from 1 to 10.": "أدخل يومًا من ذي الحجة، من 1 إلى 10.",
  "text: Enter a day of Dhu al-Hijjah, from 10 to 20.": "أدخل يومًا من ذي الحجة، من 10 إلى 20.",
  "text: None of its own": "لا إجازة خاصة بالمكتب",
  "text: The office closes for Eid al-Adha": "يغلق المكتب في عيد الأضحى",
  "text: From this day of Dhu al-Hijjah": "من هذا اليوم من ذي الحجة",
  "text: Through this day of Dhu al-Hijjah": "حتى نهاية هذا اليوم من ذي الحجة",
  "text: Eid al-Adha is 10 Dhu al-Hijjah. This applies every year, and moves with the announcement.": "عيد الأضحى هو العاشر من ذي الحجة. يسري هذا الإغلاق كل عام، ويتبع الإعلان.",
  "text: May be Eid al-Adha": "قد يكون عيد الأضحى",
  "text: A yearly closure has to lie within one year.": "يجب أن يقع الإغلاق السنوي ضمن سنة واحدة.",
  "text: A yearly closure can't begin or end on 29 February.": "لا يمكن أن يبدأ الإغلاق السنوي أو ينتهي في 29 فبراير.",
  "text: The ministry can have up to 100 closures. Remove one that has ended.": "للوزارة 100 إغلاق على الأكثر. احذف إغلاقًا قد انتهى.",
  "text: That closure has been removed.": "حُذف هذا الإغلاق.",
  "text: Enter a reason.": "أدخل السبب.",
  "text: a holiday": "إجازة",
  "text: The ministry's closures": "إغلاقات الوزارة",
  "text: These close the office too. Only a coordinator can change them.": "يُغلق المكتب فيها أيضًا، ولا يعدّلها إلا المنسق.",
  "text: Each closes every office, except any that it names as exempt.": "يشمل كل إغلاق جميع المكاتب، إلا ما استُثني منه.",
  "text: The ministry has no closures yet.": "لا إغلاقات للوزارة بعد.",
  "text: Visitors will be promised the offices' own hours on its days.": "ستُؤكَّد للمراجعين في أيامه أوقات دوام المكاتب نفسها.",
  "text: Change": "تعديل",
  "text: Change a closure": "تعديل إغلاق",
  "text: When": "الموعد",
  "text: On Gregorian dates": "في تواريخ ميلادية",
  "text: Around Eid al-Adha": "في أيام عيد الأضحى",
  "text: Repeat these dates every year": "تتكرر هذه التواريخ كل عام",
  "text: Exempt offices": "المكاتب المستثناة",
  "text: Choose a kind of closure": "اختر نوع الإغلاق",
  "text: No matches": "لا نتائج",
  "text: Editing": "جارٍ التحرير",
  "text: Removed": "أُزيل",
  "text: Added": "أُضيف",
  "text: Suggestions": "اقتراحات",
  "text: OK": "حسنًا",
  "text: Notifications": "الإشعارات",
  "text: This browser is too old for this page, so parts of it may not work.": "هذا المتصفح قديم، وقد لا تعمل بعض أجزاء الصفحة.",
  "text: A first day has to be within 3 days of the calculated one. Check the month and the year.": "يجب ألا يبعد أول يوم أكثر من 3 أيام عن التاريخ الحسابي. تحقق من الشهر والسنة.",
  "text: A password has to be 1 to 4,096 bytes.": "يجب أن يكون طول كلمة المرور بين 1 و4096 بايت.",
  "text: A service that this site needs isn't available. Please try again.": "إحدى الخدمات التي يحتاجها الموقع غير متاحة. حاول مرة أخرى.",
  "text: Another office has that name.": "يوجد مكتب آخر بهذا الاسم.",
  "text: Choose up to 30 offices for one visit.": "اختر 30 مكتبًا على الأكثر للزيارة الواحدة.",
  "text: Confirm the first day before the last.": "اعتمد أول يوم قبل آخر يوم.",
  "text: Enter the hours.": "أدخل الأوقات.",
  "text: Enter the possible dates first.": "أدخل التواريخ المحتملة أولًا.",
  "text: Enter the possible dates.": "أدخل التواريخ المحتملة.",
  "text: Nothing has been confirmed yet.": "لم يُعتمد شيء بعد.",
  "text: Ramadan has 29 or 30 days. Each possible first day needs a last day that fits it, and each last day needs a first.": "رمضان 29 أو 30 يومًا. يجب أن يقابل كلَّ أول يوم محتمل آخرُ يوم يناسبه، والعكس.",
  "text: Sign in again first.": "سجّل الدخول مجددًا أولًا.",
  "text: That account has been disabled.": "هذا الحساب معطّل.",
  "text: That account needs a code to sign in, and this page can't take one.": "يحتاج هذا الحساب إلى رمز للدخول، ولا تدعم هذه الصفحة ذلك.",
  "text: That didn't go through, because this has changed since you saw it. Please check it and try again.": "لم يُنفّذ ذلك لأنه تغيّر منذ رأيته. راجعه وحاول مرة أخرى.",
  "text: That email address already has an account. If it's yours, sign in.": "لهذا البريد حساب بالفعل. إن كان لك فسجّل الدخول.",
  "text: That has been confirmed already. To correct it, take it back first.": "سبق اعتماد ذلك. لتصحيحه ألغِ الاعتماد أولًا.",
  "text: That isn't a valid email address.": "عنوان البريد الإلكتروني غير صالح.",
  "text: That isn't a valid name or email address.": "الاسم أو البريد الإلكتروني غير صالح.",
  "text: That isn't one of the remaining possible dates.": "هذا ليس من التواريخ المحتملة المتبقية.",
  "text: That isn't your current password.": "هذه ليست كلمة مرورك الحالية.",
  "text: That isn't your password.": "هذه ليست كلمة مرورك.",
  "text: That name or email address already has an account.": "لهذا الاسم أو البريد حساب بالفعل.",
  "text: That name or email address already has an account. If it's yours, sign in.": "لهذا الاسم أو البريد حساب بالفعل. إن كان لك فسجّل الدخول.",
  "text: That office isn't in the directory.": "هذا المكتب غير موجود في الدليل.",
  "text: That password is too common.": "كلمة المرور هذه شائعة جدًا.",
  "text: That person has no account.": "ليس لهذا الشخص حساب.",
  "text: The password is too long. It can be at most {count} bytes.": "كلمة المرور طويلة. الحد الأقصى {count} بايت.",
  "text: The password is too long. It can have at most {count} characters.": "كلمة المرور طويلة. أقصى عدد للأحرف {count}.",
  "text: The password is too short. It needs at least {count} characters.": "كلمة المرور قصيرة. أقل عدد للأحرف {count}.",
  "text: The sample can only go in an empty directory.": "لا تُحمّل البيانات التجريبية إلا في دليل فارغ.",
  "text: There have been too many attempts. Try again later.": "المحاولات كثيرة. حاول لاحقًا.",
  "text: These leave out a confirmed date. Take that confirmation back first.": "تستبعد هذه التواريخ تاريخًا معتمدًا. ألغِ اعتماده أولًا.",
  "text: This is before the earliest date.": "هذا التاريخ يسبق أقرب تاريخ.",
  "text: This link has been used or has expired.": "استُخدم هذا الرابط أو انتهت صلاحيته.",
  "text: This site can't send email yet.": "لا يستطيع الموقع إرسال البريد بعد.",
  "text: This site has no room to save that. Please try again later.": "لا توجد مساحة لحفظ ذلك. حاول لاحقًا.",
  "text: Those details don't match an account.": "هذه البيانات لا تطابق أي حساب.",
  "text: You don't have enough storage left for that.": "لم تبقَ لديك مساحة كافية لذلك.",
  "text: You sign in with your organization's account, so you can't add another way to sign in.": "تسجّل الدخول بحساب جهتك، فلا يمكنك إضافة طريقة أخرى.",
  "text: The dates have changed since you saw them. Check them, and try again.": "تغيّرت التواريخ منذ رأيتها. راجعها وحاول مرة أخرى.",
  "text: The server didn't answer. Please try again.": "لم يرد الخادم. حاول مرة أخرى.",
  "text: You're signed in now. Please try again.": "سجّلت الدخول الآن. حاول مرة أخرى.",
  "text: Done": "تم",
  "text: Dismiss": "إغلاق",
  "text: Enter the year in full.": "أدخل السنة كاملة.",
  "text: This page has changed, and your text may not have been saved. You had typed: “{text}”": "تغيّرت الصفحة، وربما لم يُحفظ نصك. كنت قد كتبت: «{text}»",
  "text: This page changed as it loaded, so nothing was done. Please try again.": "تغيّرت الصفحة أثناء تحميلها، فلم يُنفّذ شيء. حاول مرة أخرى.",
  "text: Some changes haven't been saved. Sign out anyway?": "بعض التعديلات لم تُحفظ. هل تريد تسجيل الخروج رغم ذلك؟",
  "text: The form that you sent before this page loaded was saved.": "حُفظ النموذج الذي أرسلته قبل تحميل هذه الصفحة.",
  "text: You removed a row.": "حذفت صفًا.",
  "text: This wasn't sent, because you've continued it in another tab.": "لم يُرسل هذا لأنك تابعته في علامة تبويب أخرى.",
  "text: This device can't store all of your changes, so keep this page open.": "لا يستطيع هذا الجهاز تخزين كل تعديلاتك، فأبقِ الصفحة مفتوحة.",
  "text: This wasn't sent, because what you sent before may have been saved.": "لم يُرسل هذا لأن ما أرسلته سابقًا ربما حُفظ.",
  "text: These couldn't be put back:": "تعذّرت استعادة ما يلي:",
  "text: It was saved": "حُفظ",
  "text: It wasn't saved": "لم يُحفظ",
  "text: Continue here": "المتابعة هنا",
  "text: Discard all of your changes, including the ones that you've just made?": "هل تريد تجاهل كل تعديلاتك، ومنها ما أجريته الآن؟",
  "text: Keep them": "إبقاؤها",
  "text: Your changes couldn't be saved on this device.": "تعذّر حفظ تعديلاتك على هذا الجهاز.",
  "text: Discard": "تجاهل",
  "text: Discard them all": "تجاهلها كلها",
  "text: Something that you sent earlier may not have been saved.": "ربما لم يُحفظ شيء أرسلته سابقًا.",
  "text: Something that you sent earlier wasn't saved.": "لم يُحفظ شيء أرسلته سابقًا.",
  "text: See it": "عرضه",
  "text: You typed this earlier, and it hasn't been saved.": "كتبت هذا سابقًا، ولم يُحفظ بعد.",
  "text: This page is finding out whether this was saved.": "تتحقق الصفحة من حفظ هذا.",
  "text: This may already have been saved. Please check once you have a connection, and then say which.": "ربما حُفظ هذا بالفعل. تحقق عند توفر الاتصال، ثم حدّد هل حُفظ.",
  "text: This wasn't saved. Please send it again.": "لم يُحفظ هذا. أرسله مرة أخرى.",
  "text: You typed this in another tab, and it hasn't been saved.": "كتبت هذا في علامة تبويب أخرى، ولم يُحفظ بعد.",
  "text: Another tab is sending this.": "يجري إرسال هذا من علامة تبويب أخرى."
}
