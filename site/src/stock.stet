// The fixes that the page comes with, for an imaginary hosting company.
import ./customers { Plan }
import ./fixes { Fix, SavedStep }
import ./screens { Panel, Screen }
import ./steps { Kind, Step }

const paid_plans: List<Plan> = [:business, :vps]

fn step(
  screen: Screen?,
  text: Str,
  leads_to: Screen? = none,
  kind: Kind = :ordinary,
  plans: List<Plan> = Plan.all,
  panels: List<Panel> = Panel.all,
) -> SavedStep {
  SavedStep { step: Step { text, screen, leads_to, kind }, plans, panels }
}

fn shareable(saved: SavedStep) -> SavedStep {
  SavedStep { ..saved, step: Step { ..saved.step, is_shareable: true } }
}

// Starter sites share a server, which picks up changes by itself.
fn restart(service: Str) -> SavedStep {
  text = "Click “Restart” beside {service}, and wait for it to show “Running”."
  shareable(step(:services, text, kind: :restart_later, plans: paid_plans))
}

const restart_php = restart("PHP")
const restart_web = restart("the web server")
const restart_mail = restart("the mail server")

const back_up =
  shareable(step(:backups, `Click “Back up now”, and let it finish. We keep it for {backups}.`))

const show_hidden =
  shareable(step(:files, "Open “Settings”, and tick “Show hidden files”.", panels: [:cpanel]))

const php_options = shareable(step(:php, "Expand the “Options” section.", panels: [:cpanel]))

const apply_php =
  shareable(step(:php, "Click “Apply”. This takes you back to the panel’s home.", leads_to: :home))

const publish_dns =
  shareable(step(:dns, "Click “Save all records”. They can take an hour to spread."))

const check_site =
  shareable(step(none, `Open {domain} in a private window, and check that all is well.`))

const check_mail =
  shareable(step(none, "Send a message to another address of yours, and reply to it."))

const website_fixes: List<Fix> = [
  Fix {
    id: "memory",
    title: "Raise the PHP memory limit",
    topic: :website,
    cues: ["memory", "exhausted"],
    steps: [
      php_options,
      step(:php, `Set “memory_limit” to {memory}, the most that {plan} allows.`),
      apply_php,
      restart_php,
      check_site,
    ],
  },
  Fix {
    id: "uploads",
    title: "Allow larger uploads",
    topic: :website,
    cues: ["upload", "too large"],
    steps: [
      php_options,
      step(:php, `Set “upload_max_filesize” and “post_max_size” to {upload}.`),
      apply_php,
      restart_php,
      step(none, "Try your upload again."),
    ],
  },
  Fix {
    id: "certificate",
    title: "Renew the SSL certificate",
    topic: :website,
    cues: ["not secure", "ssl", "certificate", "padlock"],
    after: ["nameservers", "www"],
    steps: [
      step(:ssl, `Tick {domain}, and click “Run AutoSSL”.`, panels: [:cpanel]),
      step(:ssl, "Click “Reissue Certificate”, then “Get it free”.", panels: [:plesk]),
      step(:ssl, "Choose “Get automatic certificate”, and click “Save”.", panels: [:direct_admin]),
      restart_web,
      check_site,
    ],
  },
  Fix {
    id: "server-error",
    title: "Clear a 500 error",
    topic: :website,
    cues: ["500 error", "error 500", "server error", "htaccess"],
    steps: [
      back_up,
      show_hidden,
      step(:files, "In “public_html”, rename “.htaccess” to “htaccess.old”.", panels: [
        :cpanel, :direct_admin,
      ]),
      step(:files, "In “httpdocs”, rename “.htaccess” to “htaccess.old”.", panels: [:plesk]),
      restart_web,
      check_site,
    ],
  },
  Fix {
    id: "database",
    title: "Repair the database",
    topic: :website,
    cues: ["database", "crashed table"],
    steps: [
      back_up,
      step(:databases, "Click “Repair” beside your site’s database."),
      step(
        :services,
        "Click “Restart” beside the database, to unlock its tables.",
        kind: :restart_now,
        plans: [:vps],
      ),
      step(:databases, "Click “Check”, and make sure that every table shows “OK”."),
      check_site,
    ],
  },
  Fix {
    id: "cdn",
    title: "Purge the CDN cache",
    topic: :website,
    cues: ["cache", "old version", "cdn"],
    plans: paid_plans,
    steps: [step(:cdn, `Click “Purge everything” beside {domain}.`), check_site],
  },
  Fix {
    id: "workers",
    title: "Add PHP workers",
    topic: :website,
    cues: ["503", "timeout", "times out"],
    plans: [:vps],
    steps: [
      php_options,
      step(:php, "Set “pm.max_children” to 20."),
      apply_php,
      restart_php,
      check_site,
    ],
  },
]

const wordpress_fixes: List<Fix> = [
  Fix {
    id: "plugin",
    title: "Turn off a broken plugin",
    topic: :wordpress,
    cues: ["plugin", "white screen", "critical error"],
    steps: [
      back_up,
      step(:installs, "Turn on “Safe mode” for your site."),
      step(:plugins, "Click “Deactivate” under the plugin that you last updated."),
      step(:installs, "Turn “Safe mode” off again."),
      check_site,
    ],
  },
  Fix {
    id: "permalinks",
    title: "Bring back missing pages",
    topic: :wordpress,
    cues: ["404", "not found", "permalink"],
    after: ["server-error", "plugin"],
    steps: [
      step(:permalinks, "Click “Save Changes” without changing anything, to rebuild your links."),
      check_site,
    ],
  },
  Fix {
    id: "redis",
    title: "Speed up WordPress with Redis",
    topic: :wordpress,
    cues: ["slow", "speed", "redis"],
    plans: [:vps],
    after: ["plugin"],
    steps: [
      back_up,
      step(:services, "Click “Start” beside Redis."),
      step(:plugins, "Click “Activate” under Redis Object Cache."),
      restart_php,
      check_site,
    ],
  },
  Fix {
    id: "cron",
    title: "Publish scheduled posts on time",
    topic: :wordpress,
    cues: ["schedule", "cron"],
    plans: paid_plans,
    steps: [
      step(:cron, "Add a job that runs “wp cron event run --due-now” every five minutes."),
      step(:installs, "Turn off “Run tasks on page load” for your site."),
    ],
  },
]

const email_fixes: List<Fix> = [
  Fix {
    id: "quota",
    title: "Make room in a full mailbox",
    topic: :email,
    cues: ["quota", "mailbox is full", "inbox is full"],
    steps: [
      step(
        :mailbox,
        `Set the mailbox’s size to {mailbox}, and click “Save”.`,
        leads_to: :mailboxes,
      ),
      check_mail,
    ],
  },
  Fix {
    id: "deliverability",
    title: "Keep your email out of spam",
    topic: :email,
    cues: ["in spam", "to spam", "spam folder", "spf", "bounce"],
    steps: [
      step(:dns, `Set the SPF record for {domain} to “v=spf1 a mx ~all”.`),
      step(:dns, "Add a TXT record named “_dmarc”, with the value “v=DMARC1; p=none”."),
      publish_dns,
      check_mail,
    ],
  },
  Fix {
    id: "junk",
    title: "Filter more junk mail",
    topic: :email,
    cues: ["junk", "much spam", "of spam"],
    steps: [
      step(:spam, "Turn the filter on, set its threshold to 4, and click “Save”."),
      restart_mail,
      check_mail,
    ],
  },
]

const domain_fixes: List<Fix> = [
  Fix {
    id: "nameservers",
    title: "Point your domain to us",
    topic: :domains,
    cues: ["nameserver", "old host", "parked"],
    steps: [
      step(:nameservers, `Choose “Use our nameservers” for {domain}, and click “Save”.`),
      step(none, "Allow up to a day for the change to reach everyone."),
    ],
  },
  Fix {
    id: "www",
    title: "Make the www address work",
    topic: :domains,
    cues: ["without www", "with www", "www address"],
    steps: [step(:dns, `Add a CNAME record named “www” that points to {domain}.`), publish_dns],
  },
]

pub const stock_fixes: List<Fix> = website_fixes + wordpress_fixes + email_fixes + domain_fixes
