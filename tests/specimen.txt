  à      ç      ď      é      ğ      î      ĺ      ň      ő      ŕ
 █             █ █      █   █   █    █       █    █ █    █  █     █
  █     ███     █      █     ███    █ █     █      █    █  █     █
 ███   █          █   ███    ████          ██    █ ██    ███   █ ██
    █  █       ████  █   █  █   █   ██      █    ██  █  █   █  ██  █
 ████  █   █  █   █  █████   ████    █      █    █   █  █   █  █
█   █   ███   █   █  █          █    █      █    █   █  █   █  █
 ████    █     ████   ███    ███    ███    ███   █   █   ███   █
        ██

  š      ț      ū      ÿ      ż      ã      ą      å      ẹ      À
 █ █           ███    █ █     █     ██ █          ███           █
  █     █                          █  █    ███    █ █    ███     █
 ███   ███    █   █  █   █  █████   ███       █   ███   █   █   ███
█       █     █   █  █   █     █       █   ████      █  █████  █   █
 ███    █  █  █   █   ████    █     ████  █   █   ████  █      █████
    █    ██   █  ██      █   █     █   █   ████  █   █   ███   █   █
████     █     ██ █   ███   █████   ████     █    ████         █   █
        █                                    ██           █

  Ç      Ď      É      Ğ      Î      Ĺ      Ň      Ő      Ŕ      Š
        █ █      █   █   █    █       █    █ █    █  █     █    █ █
 ████    █      █     ███    █ █     █      █    █  █     █      █
█      ████   █████   ████   ███   █      █   █   ███   ████    ████
█      █   █  █      █        █    █      ██  █  █   █  █   █  █
█      █   █  ████   █  ██    █    █      █ █ █  █   █  ████    ███
 ████  █   █  █      █   █    █    █      █  ██  █   █  █  █       █
  █    ████   █████   ████   ███   █████  █   █   ███   █   █  ████
 ██

  Ț      Ū      Ÿ      Ż      æ      Æ      œ      Œ      ø      Ø
        ███    █ █     █            ████          ████          ██ █
█████                              █ █           █ █        █  █  █
  █    █   █  █   █  █████  ██ █   █ █     █ █   █ █     ███   █  ██
  █    █   █   █ █      █     █ █  █████  █ █ █  █ ███  █  ██  █ █ █
  █    █   █    █      █     ████  █ █    █ ███  █ █    █ █ █  ██  █
  █    █   █    █     █     █ █    █ █    █ █    █ █    ██  █   █  █
  █     ███     █    █████   █ ██  █ ███   █ ██   ████   ███   █ ██
 █                                                      █

  ß      ł      Ł      đ      Đ      ð      Ð      þ      Þ      ı
 ██     ██     █        █    ███    █ █    ███   █      █
█  █     █     █       ███   █  █    █     █  █  █      ████
█  █     ██    █ █      █    █  █   █ █    █  █  ████   █   █   ██
█ █     ██     ██     ███   ███ █      █  ███ █  █   █  █   █    █
█  █     █    ██     █  █    █  █   ████   █  █  █   █  ████     █
█   █    █     █     █  █    █  █  █   █   █  █  ████   █        █
█ ██    ███    ████   ███    ███    ███    ███   █      █       ███
                                                 █

  €      £      ×      ¡      ¿      \      ~
  ███    ██            █      █
 █      █  █  █   █                █
████    █      █ █            █     █      █
 █     ███      █      █     █       █    █ █ █
████    █      █ █     █    █         █      █
 █      █  █  █   █    █    █   █      █
  ███  █ ██            █     ███

